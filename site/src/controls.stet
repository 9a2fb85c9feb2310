// The row of candles to choose from, and the buttons beside it.
import icons { Icon }
import ./dye { Dye }
import ./session
import ./status { Status }

pub view Controls(now: Status) {
  <footer>
    <p class="hint">{hint(now)}</p>
    <div class="tray">
      <div class="dyes" role="group" aria-label="The next candle's color">
        for choice in Dye.all {
          <Swatch choice={choice} is_next={choice == now.next_dye}/>
        }
      </div>
      <button
        class="primary"
        disabled={not now.has_more_candles}
        data-tip="Burn this one down quickly"
        on.click={session.order(:next_candle)}
      >
        <Icon name={icons.fast_forward}/>"Next candle"
      </button>
    </div>
  </footer>
}

fn hint(now: Status) -> Text {
  if not now.has_more_candles { return "That's the last candle in the box." }
  "Hold or wave the pointer to lean the flame. {now.next_dye.label} is next."
}

view Swatch(choice: Dye, is_next: Bool) {
  <button
    class="plain swatch"
    aria-label={choice.label}
    aria-pressed={is_next}
    data-tip={choice.label}
    on.click={session.order(:choose(choice))}
  >
    <Chip choice={choice}/>
  </button>
}

pub view Chip(choice: Dye) {
  (red, green, blue) = (choice.hex >> 16, (choice.hex >> 8) & 255, choice.hex & 255)

  <span class="wax" style.background-color="rgb({red} {green} {blue})"></span>
}
