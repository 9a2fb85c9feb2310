@import "stet/look";
/* This is only for @custom-variant and @variant, which the build turns into media queries. Each
   variant also has an opposite, such as not-narrow. */
@import "tailwindcss/utilities" source(none);
@palette { color: #e9a23b; gray: warm }

/* ## Kinds of window. Every limit is here. Those for a touch screen are higher, since its buttons
   are larger. */

/* There's no room for words beside the bottle. */
@custom-variant narrow (@media (aspect-ratio <= 5 / 4));

/* A column of words with the legend in it doesn't fit above the controls. Up to 56rem across, a
   touch screen's controls take two rows, and leave no room for it either. */
@custom-variant short (@media ((height <= 38rem) or ((pointer: coarse) and (width <= 56rem))));

/* Even a column with no legend doesn't fit above the controls, unless it's made small. */
@custom-variant phone-on-its-side (@media ((aspect-ratio >= 5 / 4) and ((height <= 30rem) or ((pointer: coarse) and (height <= 34rem)))));

/* The words have no room to grow by a notice. */
@custom-variant very-short (@media (height <= 30rem));

/* A small phone on its side, where a whole box's legend and the controls need every pixel. */
@custom-variant shortest (@media ((height <= 23rem) or ((pointer: coarse) and (height <= 25rem))));

/* A small phone either way round, where buttons of the usual size for a finger don't fit. */
@custom-variant small-phone (@media ((pointer: coarse) and ((width <= 22rem) or (height <= 25rem))));

/* ## Which layout the words get. It's always just one of along-the-top, in-the-corner and
   in-a-column. The first two are in rows. */

@custom-variant along-the-top { @variant narrow { @slot; } }
@custom-variant in-the-corner { @variant not-narrow { @variant short { &:where(.slicing) { @slot; } } } }
@custom-variant in-a-column {
  @variant not-narrow {
    &:where(:not(.slicing)) { @slot; }
    @variant not-short { &:where(.slicing) { @slot; } }
  }
}
@custom-variant in-rows { @variant along-the-top { @slot; } @variant in-the-corner { @slot; } }

/* In any layout, the title, the legend and the hint are smaller where room is scarce. */
@custom-variant compact { @variant narrow { @slot; } @variant short { @slot; } }

/* ## The page */

:root {
  color-scheme: dark;
  --font-heading: Georgia, "Times New Roman", serif;

  /* A large mound can grow in behind the words, so they have a backing of their own. A test finds
     these colors by name, and checks that each ink can be read on the backing. */
  --backing: #140b08e6;
  --page-ink: #f6e7d0;
  --evening-ink: #f0b765;
  --label-ink: #cdb79c;
  --notice-ink: #ffb4a0;
}

html, body { margin: 0; height: 100%; overflow: hidden; color: var(--page-ink); background: #140b08; }
canvas { position: fixed; inset: 0; width: 100%; height: 100%; touch-action: none; cursor: crosshair; }
.trouble { position: fixed; inset: 45% 1rem auto; text-align: center; }

/* Only the tray takes the pointer, so a draft can be made through the text. */
main > header, main > footer { position: fixed; pointer-events: none; user-select: none; }

/* ## The words */

main > header {
  box-sizing: border-box;
  background: var(--backing);

  p { color: var(--evening-ink); }
  dl { gap: 0.15rem; margin: 0; font-variant-numeric: tabular-nums; }
  dt { color: var(--label-ink); @variant shortest { font-size: inherit; } }
  dd { margin: 0; }

  @variant along-the-top { inset: 0 0 auto; padding: 0.6rem 1rem; }

  @variant in-the-corner {
    right: 0.5rem;
    width: 21rem;
    @variant not-shortest { top: 0.5rem; padding: 0.6rem 1rem; border-radius: 1rem; }
    @variant shortest { top: 0.25rem; padding: 0.3rem 0.5rem; border-radius: 0.5rem; }
  }

  /* The title and the evening share a row, and the five figures share another. */
  @variant in-rows {
    display: flex;
    flex-wrap: wrap;
    align-items: baseline;
    justify-content: space-between;
    p { margin: 0; }
    dl { display: flex; justify-content: space-between; width: 100%; font-size: 0.75rem; }
    dl div { display: block; margin: 0.2rem 0 0; }
  }

  /* The column is beside the bottle, which is in the middle, and reaches a sixth of the window's
     height to either side. The slice is wider, so there the column stands farther off. */
  @variant in-a-column {
    width: min(16rem, 50vw - 18vh - 1rem);
    border-radius: 1rem;
    dl { display: grid; }
    dl div { display: flex; justify-content: space-between; grid-column: 1 / -1; }
    dl div:last-child { margin-top: 0.2rem; padding-top: 0.3rem; border-top: 1px solid #f6e7d033; }
    &.slicing { right: max(0.5rem, 50vw - 100vh); }
    &:not(.slicing) { right: max(0.5rem, min(50vw - 66vh - 1rem, 50vw - 18vh - 16.5rem)); }

    @variant not-phone-on-its-side {
      padding: 1rem;
      p { margin: 0.2rem 0 0.9rem; }
      dl { font-size: 0.85rem; }
      &.slicing { top: calc(50% - 2rem); translate: 0 -50%; }
      &:not(.slicing) { top: 50%; translate: 0 -62%; }
    }

    @variant phone-on-its-side { top: 0.5rem; padding: 0.5rem 0.75rem; }
  }

  /* The small column's type. A window of exactly 5 by 4 has its words along the top, in this type. */
  @variant phone-on-its-side {
    &:where(:not(.slicing)) p { margin: 0; font-size: 0.85rem; }
    &:where(:not(.slicing)) dl { gap: 0; font-size: 0.75rem; line-height: 1.3; }
  }

  .hint {
    width: 100%;
    margin: 0.9rem 0 0;
    color: inherit;
    font-size: 0.85rem;
    @variant compact { margin-top: 0.4rem; font-size: 0.75rem; line-height: 1.3; }
  }

  .notice { width: 100%; margin: 0.5rem 0 0; color: var(--notice-ink); font-size: 0.85rem; font-weight: 600; }
  .notice + .notice { margin-top: 0; }

  /* A notice takes the title's room. */
  @variant very-short {
    .notice { margin: 0; font-size: 0.75rem; line-height: 1.2; }
    &:has(.notice) h1 { display: none; }
  }
}

h1 { margin: 0; font: italic 400 1.55rem/1.2 var(--font-heading); white-space: nowrap; @variant compact { font-size: 1.2rem; } }

.legend {
  display: flex;
  flex-wrap: wrap;
  gap: 0.2rem 0;
  width: 100%;
  margin: 0.7rem 0 0;
  padding: 0;
  font-size: 0.65rem;
  li { display: grid; width: 1.15rem; margin: 0; text-align: center; }
  .wax { height: 0.7rem; }

  @variant compact { gap: 0.1rem 0; margin-top: 0.4rem; line-height: 1.15; .wax { height: 0.4rem; } }

  /* A whole box then goes in three rows of twenty. */
  @variant shortest { li { width: 1rem; } }
}

/* ## The controls */

main > footer {
  inset: auto 0 0;
  display: grid;
  justify-items: center;
  gap: 0.3rem;
  padding: 0.5rem;
  @variant shortest { padding-block: 0.25rem; }
}

.tray {
  display: flex;
  flex-wrap: wrap;
  align-items: center;
  justify-content: center;
  gap: 0.25rem 0.5rem;
  padding: 0.3rem 0.7rem;
  border: 1px solid #f6e7d01f;
  border-radius: 1rem;
  background: #1a0e0ae0;
  pointer-events: auto;

  @variant shortest { row-gap: 0; padding-block: 0.15rem; }

  /* The buttons are as small as a finger allows. */
  @variant small-phone {
    padding-inline: 0.5rem;
    button { min-height: 2.5rem; }
    .tools button { width: 2.5rem; }
  }
}

/* Each color is a little candle, and the chosen one stands up and is lit. */
.dyes, .tools { display: flex; }
.swatch { display: grid; place-items: end center; width: 1.75rem; height: 2.5rem; padding: 0 0 0.15rem; }
.swatch .wax { position: relative; width: 0.85rem; height: 1.25rem; border-radius: 3px; transition: height 0.2s; }
.swatch .wax::before { content: ""; position: absolute; bottom: 100%; left: 50%; width: 1px; height: 4px; translate: -50%; background: #cdb79c; }
.swatch:hover .wax, .swatch[aria-pressed=true] .wax { height: 1.6rem; }
.swatch[aria-pressed=true] .wax::before { width: 6px; height: 11px; border-radius: 50% / 70% 70% 30% 30%; background: #ffe9a8; box-shadow: 0 0 8px 2px #ff9d2e; }

/* ## The shelf. It's a list of bottles, each with a strip of its evenings' colors. */
.shelf > header { display: flex; align-items: center; justify-content: space-between; }
.shelf h2, .shelf h3, .shelf li p { margin: 0; }
.shelf h2 { font: italic 400 1.55rem/1.2 var(--font-heading); }
.shelf .list > li { display: flex; flex-wrap: wrap; align-items: baseline; gap: 0.5rem; }
.shelf ol { display: flex; flex-wrap: wrap; gap: 2px; width: 100%; margin: 0; padding: 0; list-style: none; }
.shelf ol li { display: flex; margin: 0; }
.shelf .wax { width: 0.5rem; height: 1rem; border-radius: 2px; }
.shelf .row { width: 100%; }
