@import "stet/look";
@palette { color: #e9a23b; gray: warm }

:root { color-scheme: dark; --font-heading: Georgia, "Times New Roman", serif; }
html, body { margin: 0; height: 100%; overflow: hidden; color: #f6e7d0; background: #140b08; }
canvas { position: fixed; inset: 0; width: 100%; height: 100%; touch-action: none; cursor: crosshair; }

/* Only the tray takes the pointer, so a draft can be made through the text. */
main > header, main > footer { position: fixed; pointer-events: none; user-select: none; }

/* A large mound can grow in behind the words, so they have a backing of their own. */
main > header { background: #140b08e6; }

/* The bottle is in the middle, and reaches a sixth of the window's height to either side. */
main > header { top: 50%; right: max(0.5rem, min(50vw - 66vh - 1rem, 50vw - 18vh - 16.5rem)); box-sizing: border-box; width: min(16rem, 50vw - 18vh - 1rem); padding: 1rem; border-radius: 1rem; translate: 0 -62%; }
main > header:where(.slicing) { top: calc(50% - 2rem); right: max(0.5rem, 50vw - 100vh); translate: 0 -50%; }
h1 { margin: 0; font: italic 400 1.55rem/1.2 var(--font-heading); white-space: nowrap; }
main > header p { margin: 0.2rem 0 0.9rem; color: #f0b765; }
main > header dl { display: grid; gap: 0.15rem; margin: 0; font-size: 0.85rem; font-variant-numeric: tabular-nums; }
main > header dl div { display: flex; justify-content: space-between; grid-column: 1 / -1; }
main > header dl div:last-child { margin-top: 0.2rem; padding-top: 0.3rem; border-top: 1px solid #f6e7d033; }
main > header dt { color: #cdb79c; }
main > header dd { margin: 0; }
main > header .hint { width: 100%; margin: 0.9rem 0 0; color: inherit; font-size: 0.85rem; }
main > header .notice { width: 100%; margin: 0.5rem 0 0; color: #ffb4a0; font-size: 0.85rem; font-weight: 600; }
main > header .notice + .notice { margin-top: 0; }
.trouble { position: fixed; inset: 45% 1rem auto; text-align: center; }

.legend { display: flex; flex-wrap: wrap; gap: 0.2rem 0; width: 100%; margin: 0.7rem 0 0; padding: 0; font-size: 0.65rem; }
.legend li { display: grid; width: 1.15rem; margin: 0; text-align: center; }
.legend .wax { height: 0.7rem; }

main > footer { inset: auto 0 0; display: grid; justify-items: center; gap: 0.3rem; padding: 0.5rem; }
.tray {
  display: flex;
  flex-wrap: wrap;
  align-items: center;
  justify-content: center;
  gap: 0.25rem 0.5rem;
  padding: 0.3rem 0.7rem;
  border: 1px solid #f6e7d01f;
  border-radius: 1rem;
  background: #1a0e0ae0;
  pointer-events: auto;
}

/* Each color is a little candle, and the chosen one stands up and is lit. */
.dyes, .tools { display: flex; }
.swatch { display: grid; place-items: end center; width: 1.75rem; height: 2.5rem; padding: 0 0 0.15rem; }
.swatch .wax { position: relative; width: 0.85rem; height: 1.25rem; border-radius: 3px; transition: height 0.2s; }
.swatch .wax::before { content: ""; position: absolute; bottom: 100%; left: 50%; width: 1px; height: 4px; translate: -50%; background: #cdb79c; }
.swatch:hover .wax, .swatch[aria-pressed=true] .wax { height: 1.6rem; }
.swatch[aria-pressed=true] .wax::before { width: 6px; height: 11px; border-radius: 50% / 70% 70% 30% 30%; background: #ffe9a8; box-shadow: 0 0 8px 2px #ff9d2e; }

/* The shelf is a list of bottles, each with a strip of its evenings' colors. */
.shelf > header { display: flex; align-items: center; justify-content: space-between; }
.shelf h2, .shelf h3, .shelf li p { margin: 0; }
.shelf h2 { font: italic 400 1.55rem/1.2 var(--font-heading); }
.shelf .list > li { display: flex; flex-wrap: wrap; align-items: baseline; gap: 0.5rem; }
.shelf ol { display: flex; flex-wrap: wrap; gap: 2px; width: 100%; margin: 0; padding: 0; list-style: none; }
.shelf ol li { display: flex; margin: 0; }
.shelf .wax { width: 0.5rem; height: 1rem; border-radius: 2px; }
.shelf .row { width: 100%; }

/* A narrow window has no room beside the bottle, so the account goes along the top. A short one has
   no room for a column with the legend in it, and nor has a touch screen whose controls take two
   rows. They all lay the words out in rows. */
@media (max-aspect-ratio: 5 / 4), (max-height: 38rem), (pointer: coarse) and (max-width: 56rem) {
  .legend { gap: 0.1rem 0; margin-top: 0.4rem; line-height: 1.15; }
  .legend .wax { height: 0.4rem; }
  main > header .hint { margin-top: 0.4rem; font-size: 0.75rem; line-height: 1.3; }
}

@media (max-height: 38rem), (pointer: coarse) and (max-width: 56rem) {
  main > header:where(.slicing) { top: 0.5rem; right: 0.5rem; width: 21rem; padding: 0.6rem 1rem; translate: none; display: flex; flex-wrap: wrap; align-items: baseline; justify-content: space-between; }
  h1 { font-size: 1.2rem; }
  main > .slicing [role=status] { margin: 0; }
  main > .slicing dl { display: flex; justify-content: space-between; width: 100%; font-size: 0.75rem; }
  main > .slicing dl div, main > .slicing dl div:last-child { display: block; margin: 0.2rem 0 0; padding: 0; border: 0; }
}

/* On a phone that's on its side, the column has to be small to fit above the controls. */
@media (max-height: 30rem) and (min-aspect-ratio: 5 / 4), (pointer: coarse) and (max-height: 34rem) and (min-aspect-ratio: 5 / 4) {
  main > header:where(:not(.slicing)) { top: 0.5rem; padding: 0.5rem 0.75rem; translate: none; }
  main > header:where(:not(.slicing)) p { margin: 0; font-size: 0.85rem; }
  main > header:where(:not(.slicing)) dl { gap: 0; font-size: 0.75rem; line-height: 1.3; }
}

/* In a short window, a notice takes the title's room. */
@media (max-height: 30rem) {
  main > header:has(.notice) h1 { display: none; }
  main > header .notice { margin: 0; font-size: 0.75rem; line-height: 1.2; }
}

/* A small phone on its side has no height to spare, so the legend goes in three rows of twenty. */
@media (max-height: 23rem), (pointer: coarse) and (max-height: 25rem) {
  main > header:where(.slicing) { top: 0.25rem; padding: 0.3rem 0.5rem; border-radius: 0.5rem; }
  main > header dt { font-size: inherit; }
  .legend li { width: 1rem; }
  main > footer { padding-block: 0.25rem; }
  .tray { row-gap: 0; padding-block: 0.15rem; }
}

/* On a small phone, the buttons are as small as a finger allows. */
@media (pointer: coarse) and (max-width: 22rem), (pointer: coarse) and (max-height: 25rem) {
  .tray { padding-inline: 0.5rem; }
  .tray button { min-height: 2.5rem; }
  .tools button { width: 2.5rem; }
}

@media (max-aspect-ratio: 5 / 4) {
  main > header { inset: 0 0 auto; padding: 0.6rem 1rem; border-radius: 0; display: flex; flex-wrap: wrap; align-items: baseline; justify-content: space-between; width: auto; translate: none; }
  h1 { font-size: 1.2rem; }
  main > header p { margin: 0; }
  main > header dl { display: flex; justify-content: space-between; width: 100%; font-size: 0.75rem; }
  main > header dl div, main > header dl div:last-child { display: block; margin: 0.2rem 0 0; padding: 0; border: 0; }
}
