// The page's address, which may ask for a new bottle, as in `?evenings=12`.
import browser

// The first thing that a visitor sees is a bottle with some history. The address can ask for more
// or less, up to what can be burned in a few seconds.
const usual_history = 3
const longest_history = 20

pub type Address { url: URL }

// `location` leaves out any name and password, and the history refuses an address without them.
pub fn Address.now() -> Address {
  Address { url: URL(document.url) catch _ { panic("the page has an address") } }
}

pub fn Address.asks_for_a_bottle(self) -> Bool { @url.search_params.get("evenings") is not none }

pub fn Address.earlier_evenings(self) -> Size {
  (@url.search_params.get("evenings")?.to_int() else usual_history).clamp(0, longest_history)
}

// Otherwise a reload would start yet another.
pub fn Address.stop_asking(self) {
  @url.search_params.delete("evenings")
  window.history.replace_state(window.history.state, "", @url)
}
