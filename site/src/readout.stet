// The heading, the account of the wax, and a hint at what to do.
import ./controls { Chip }
import ./keeper
import ./status { Status }
import ./tabs

pub view Readout(now: Status) {
  <header class.slicing={now.is_slicing}>
    <h1>"Candle in a Bottle"</h1>
    <p role="status">"Evening {now.dyes.size}"</p>
    <dl>
      <Weight label="Unburned" tenths={now.tally.unburned}/>
      <Weight label="Burned" tenths={now.tally.burned}/>
      <Weight label="Running" tenths={now.tally.running}/>
      <Weight label="Set" tenths={now.tally.set}/>
      <Weight label="All wax" tenths={now.tally.total()}/>
    </dl>
    if now.is_slicing {
      <ol class="legend" aria-label="The layers, from the glass outward">
        for evening, color in now.dyes key evening {
          <li aria-label="Evening {evening + 1}: {color.label}">
            <Chip choice={color}/>"{evening + 1}"
          </li>
        }
      </ol>
    }
    if keeper.on_table.unopened is some((number, trouble)) {
      <p class="notice" role="alert">
        match trouble {
          :damaged => "Bottle {number} can't be opened"
          :unread => "Bottle {number} couldn't be read"
        }
      </p>
    }
    if keeper.on_table.is_unkept {
      <p class="notice" role="alert">"This bottle isn't being kept"</p>
    }
    if tabs.is_elsewhere {
      <p class="notice" role="alert">"Your bottles are open in another tab"</p>
    } else {
      <p class="hint">{hint(now)}</p>
    }
  </header>
}

fn hint(now: Status) -> Text {
  if now.is_slicing and now.is_close {
    return "Each band is one evening. Turn the bottle to cut it somewhere else, or sit back to "
      + "see the round cut, which has every evening."
  }

  if now.is_slicing {
    return "Each band is one evening. The round cut is seen from above, and the two cuts meet at "
      + "the dashes. Turn the bottle to move the upright one."
  }

  if now.is_finished {
    return "The box is finished. Press New bottle to start another."
  }

  if now.is_out {
    next = if now.has_more_candles { "{now.next_dye.label} is next." } else { "It's the last one." }
    return "Press Light (the flame button) or B to light the candle. {next}"
  }

  if not now.has_more_candles { return "That's the last candle in the box." }
  "Lean the flame with the arrow keys, or hold or wave the pointer. {now.next_dye.label} is next."
}

view Weight(label: Str, tenths: Int) {
  <div><dt>{label}</dt><dd>{grams(tenths)}</dd></div>
}

pub fn grams(tenths: Int) -> Text { "{tenths / 10}.{tenths % 10} g" }
