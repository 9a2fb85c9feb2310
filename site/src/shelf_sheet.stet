// The list of the bottles that are kept.
import icons { Icon }
import widgets/dialog
import ./commands
import ./controls { Chip }
import ./input
import ./keeper
import ./readout { grams }
import ./shelf { Label, Look }
import ./status { Status }

pub var is_open = false

pub fn open() { @is_open = true }

pub fn close() { @is_open = false }

pub view ShelfSheet(now: Status) {
  <dialog.Sheet side={:right} class="shelf" aria-label="Shelf" on.close={close()}>
    <header>
      <h2>"Shelf"</h2>
      <button class="ghost icon" aria-label="Close" on.click={close()}>
        <Icon name={icons.x}/>
      </button>
    </header>
    if keeper.stored.shelf.is_full() {
      <p class="alert warning" role="alert">
        "The shelf is full. One must go first, before another bottle can be kept."
      </p>
    }
    if keeper.stored.shelf.bottles.is_empty() {
      <p class="empty">"No bottle has been kept yet."</p>
    }
    <ul class="list" tabindex="-1">
      for number in keeper.stored.shelf.newest_first() {
        // The one on the table burns on, so its last copy is a little behind.
        look = if number == keeper.on_table.number {
          Look.sound(Label { dyes: copy now.dyes, set: now.tally.set })
        } else {
          keeper.stored.shelf.bottles.get(number) else continue
        }

        <Bottle number={number} look={look}/>
      }
    </ul>
  </dialog.Sheet>
}

view Bottle(number: Size, look: Look) {
  <li>
    <h3>"Bottle {number}"</h3>
    match look {
      :unchecked => <p class="muted">"Being looked over…"</p>
      :unopened(:damaged) => <p class="danger">"Can't be opened"</p>
      :unopened(:unread) => <p class="warning">"Couldn't be read"</p>
      :sound(label) => {
        <p class="muted">"Evening {label.dyes.size} · Set {grams(label.set)}"</p>
        <ol aria-label="The evenings' colors">
          for evening, color in label.dyes key evening {
            <li aria-label={color.label}><Chip choice={color}/></li>
          }
        </ol>
      }
    }
    <div class="row" role="group" aria-label="Bottle {number}">
      if number == keeper.on_table.number {
        <span class="badge primary">"On the table"</span>
      } else {
        if look != :unopened(:damaged) {
          <button on.click={put_on_table(number)}>"Put on the table"</button>
        }
        <button class="ghost" on.click={commands.ask_to_throw_away(number)}>"Throw away"</button>
      }
    </div>
  </li>
}

fn put_on_table(number: Size) {
  close()
  input.order(:leave(:from_shelf(number), false))
}
