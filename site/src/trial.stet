// A trial is a game on your own tower, by Try it yourself. Its address is the tower's link and a
// ticket, which only its own tab accepts. In any other tab, that address is just the link.
import storage

live ticket = storage.slot("ticket", "", area: :tab)

pub fn issue_ticket() -> Text {
  if @ticket.value.is_empty() { @ticket.set("{Random.below(1 << 30)}") }
  @ticket.value
}

pub fn accepts(given: Text?) -> Bool { not @ticket.value.is_empty() and given == @ticket.value }
