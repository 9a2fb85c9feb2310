// What the buttons and the keys do.
import shading { vec2 }
import widgets/dialog
import widgets/shortcuts { Command }
import ./input { Order }
import ./keeper
import ./session
import ./shelf_sheet
import ./tabs

pub const all: List<Command<Order>> = [
  Command { id: :puff(vec2(0, -1)), label: "Puff to the left", keys: "left" },
  Command { id: :puff(vec2(0, 1)), label: "Puff to the right", keys: "right" },
  Command { id: :puff(vec2(1, 0)), label: "Puff to the front", keys: "down" },
  Command { id: :puff(vec2(-1, 0)), label: "Puff to the back", keys: "up" },
  Command { id: :next_candle, label: "Next candle", keys: "n" },
  Command { id: :slice, label: "Slice", keys: "s" },
  Command { id: :zoom, label: "Look closer", keys: "z" },
  Command { id: :turn(-1), label: "Turn left", keys: "a" },
  Command { id: :turn(1), label: "Turn right", keys: "d" },
  Command { id: :nick, label: "Nick the rim", keys: "k" },
  Command { id: :blow_out_or_light, label: "Blow out or light", keys: "b" },
]

pub fn for_key(edit keys: shortcuts.Listener, event: KeyEvent) -> Order? { keys.press(event, all) }

// A key that's held down repeats, and would flip a switch back and forth, or deepen a nick.
pub fn run_by_key(wanted: Order, is_repeat: Bool) {
  if is_repeat and wanted is :slice | :zoom | :nick | :blow_out_or_light { return }

  // An order waits while the page loads or has no GPU, and there may be a flame by then.
  if wanted is :nick and session.status?.is_burning != true { return }
  input.order(wanted)
}

pub action ask_to_leave(if_sure: Order) {
  skip if running

  is_sure = await dialog.confirm(
    "Leave this bottle?",
    detail: "It isn't being kept, so whatever hasn't been kept of it will be lost.",
    accept: "Leave it",
    is_destructive: true,
  )
  if is_sure { input.order(if_sure) }
}

pub action ask_to_throw_away(number: Size) {
  overlap if running

  is_sure = await dialog.confirm(
    "Throw away Bottle {number}?",
    detail: "It will be gone for good, with all its wax.",
    accept: "Throw it away",
    is_destructive: true,
  )
  if is_sure { keeper.throw_away(number) }
}

// The page has no status while it's starting over.
task withdraw_questions {
  run while tabs.is_elsewhere or session.status is none

  ask_to_leave.stop()
  ask_to_throw_away.stop()
  shelf_sheet.close()
}
