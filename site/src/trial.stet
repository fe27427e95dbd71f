// A trial is a game on your own tower, by Try it yourself. Its address is the tower's link and a
// ticket, which only its own tab accepts. In any other tab, that address is just the link.
import router
import storage
import ./saves { Saves }

// Like the draft, these end with their tab, so that a message isn't left solved on the device.
pub live games = storage.slot("trials", Saves(), from_text: saves.read, area: :tab)

live ticket = storage.slot("ticket", "", area: :tab)

pub fn start(link: Href) {
  if @ticket.value.is_empty() { @ticket.set("{Random.below(1 << 30)}") }
  router.push("{link}&trial={@ticket.value}")
}

pub live is_at_address = not @ticket.value.is_empty() and router.query("trial") == @ticket.value
