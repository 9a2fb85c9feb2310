// The row of candles to choose from, and the buttons beside it.
import icons { Icon }
import ./dye { Dye }
import ./input
import ./shelf_sheet
import ./status { Status }

pub view Controls(now: Status) {
  <footer>
    <div class="tray">
      <div class="dyes" role="group" aria-label="The next candle's color">
        for choice in Dye.all {
          <Swatch choice={choice} is_next={choice == now.next_dye}/>
        }
      </div>
      <button
        class="primary"
        disabled={not now.has_more_candles}
        data-tip="Burn this one down quickly"
        data-tip-keys="N"
        on.click={input.order(:next_candle)}
      >
        <Icon name={icons.fast_forward}/>"Next candle"
      </button>
      <button
        aria-pressed={now.is_slicing}
        data-tip="See every evening's layer"
        data-tip-keys="S"
        on.click={input.order(:slice)}
      >
        <Icon name={icons.slice}/>"Slice"
      </button>
      <Tools now={now}/>
    </div>
  </footer>
}

// The only control while another tab has the bottles.
pub view TakeBack() {
  <footer>
    <div class="tray">
      <button class="primary" on.click={input.order(:take_back(false))}>"Use them here"</button>
    </div>
  </footer>
}

view Tools(now: Status) {
  <div class="tools">
    <Tool
      label={if now.is_close { "Sit back" } else { "Look closer" }}
      data-tip-keys="Z"
      on.click={input.order(:zoom)}
    >
      <Icon name={if now.is_close { icons.zoom_out } else { icons.zoom_in }}/>
    </Tool>
    <Tool label="Turn left" data-tip-keys="A" on.click={input.order(:turn(-1))}>
      <Icon name={icons.rotate_cw}/>
    </Tool>
    <Tool label="Turn right" data-tip-keys="D" on.click={input.order(:turn(1))}>
      <Icon name={icons.rotate_ccw}/>
    </Tool>
    <Tool
      label="Nick the rim"
      disabled={not now.is_burning}
      data-tip-keys="K"
      on.click={input.order(:nick)}
    >
      <Icon name={icons.pointer}/>
    </Tool>
    <Tool
      label={if now.is_out { "Light" } else { "Blow out" }}
      disabled={now.is_finished}
      data-tip-keys="B"
      on.click={input.order(:blow_out_or_light)}
    >
      <Icon name={if now.is_out { icons.flame } else { icons.wind }}/>
    </Tool>
    <Tool label="New bottle" on.click={input.order(:leave(:new_bottle, false))}>
      <Icon name={icons.bottle_wine}/>
    </Tool>
    <Tool label="Shelf" on.click={shelf_sheet.open()}><Icon name={icons.library}/></Tool>
  </div>
}

view Tool(label: Str, children: view(), ...button) {
  <button class="ghost icon" aria-label={label} data-tip={label} ...>children()</button>
}

view Swatch(choice: Dye, is_next: Bool) {
  <button
    class="plain swatch"
    aria-label={choice.label}
    aria-pressed={is_next}
    data-tip={choice.label}
    on.click={input.order(:choose(choice))}
  >
    <Chip choice={choice}/>
  </button>
}

pub view Chip(choice: Dye) {
  (red, green, blue) = (choice.hex >> 16, (choice.hex >> 8) & 255, choice.hex & 255)

  <span class="wax" style.background-color="rgb({red} {green} {blue})"></span>
}
