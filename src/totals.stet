// Checks that the orders on the new menu and those reported lost add up to the old menu's. It
// counts the finished listings, and not the plan that they were made from.
import big { Nat }
import ./combinations { nat, ways_to_pick }
import ./flat { Listing }
import ./report { DishReport }

pub fn add_up(listings: [Listing], report: DishReport) -> Bool {
  var total = report.lost()
  for listing in listings { total = total.add(order_count(listing)) }
  total == report.old_count
}

// This counts the ways to tick a listing. The overlap check shows that each is a different order.
pub fn order_count(listing: Listing) -> Nat {
  var count = nat(1)
  for group in listing.groups {
    count = count.mul(ways_to_pick(group.options.size, group.min, group.max))
  }

  count
}
