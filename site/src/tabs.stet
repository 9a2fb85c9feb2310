// Decides which tab has the bottles, by two of the browser's locks. A tab that opens takes one from
// whichever has it. The other lock makes tabs take turns, so the new tab reads nothing until the
// old one has finished the last write that it will make.
import browser

const owner_lock = "bottles"
const turn_lock = "turn"

type Hold = asked | here | elsewhere

var hold = Hold.asked
pub live is_elsewhere = @hold == :elsewhere

pub fn take_bottles() {
  @hold = :asked
  hold_bottles()
  await until @hold != :asked
}

// A browser that allows no storage allows no locks. Then no tab has the bottles, and none is kept.
action hold_bottles() {
  restart if running

  _ = await navigator.locks.request(owner_lock, LockOptions(steal: true), _ => {
    @hold = :here
    await until false
  }) catch error {
    @hold = if error.name == "AbortError" { :elsewhere } else { :here }
  }
}

// Does some work after all that any tab asked for earlier. Gives false if the work does, or if the
// browser refuses.
pub fn in_turn(work: fn() -> Bool) -> Bool {
  _ = await navigator.locks.request(turn_lock, _ => {
    if not await work() { fail BrowserError { name: "NotDone", message: "" } }
  }) catch _ {
    return false
  }

  true
}

// This is asked during a turn, since a tab may not have heard yet that it has lost the bottles.
pub fn has_bottles() -> Bool {
  locks = await navigator.locks.query() catch _ { return false }
  held = locks.held else []
  owner = held.first_where(it => it.name == owner_lock)?.client_id
  if owner != held.first_where(it => it.name == turn_lock)?.client_id { @hold = :elsewhere }
  @hold == :here
}
