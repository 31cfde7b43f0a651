// What a choice costs in an order that's only partly decided.
import ./dish { Choice, Id }
import ./partial { Partial }

// Returns the unsettled conditions that could still change a choice's price, each as its open
// choices. There are none once the price is fixed.
pub fn deciders(choice: Choice, order: Partial) -> List<List<Id>> {
  var unsettled = List<List<Id>>(), possible = List<Int>(), fallback = choice.cents
  for special in choice.special_prices {
    if special.needs.any(need => order.has_any(need) == false) { continue }
    waiting = special.needs.filter(need => order.has_any(need) is none)
    if waiting.is_empty() {
      fallback = special.cents
      break
    }

    possible.push(special.cents)
    for need in waiting { unsettled.push_unique(need.filter(id => order.is_open(id))) }
  }

  if possible.all(cents => cents == fallback) { [] } else { unsettled }
}

// Returns a choice's price if, of all its deciders, just those in `picked` are added to the order.
pub fn price(choice: Choice, order: Partial, picked: [Id]) -> Int {
  special = choice.special_prices.first_where(special => {
    special.needs.all(need => need.any(id => picked.has(id)) or order.has_any(need) == true)
  })

  special?.cents else choice.cents
}
