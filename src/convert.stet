// The whole conversion, from the old menu's bytes to the new menu and its report.
import ./audit
import ./combinations { Counter }
import ./dish { Dish, Id }
import ./flat { Listing }
import ./layout { Limit, Limits }
import ./listing
import ./naming
import ./nested { InvalidMenu }
import ./overlap
import ./partial
import ./plan
import ./report { DishReport, ListingReport }

// `max_reported` is how many of a group's removed combinations the report spells out.
pub data Settings { limits: Limits, max_reported: Limit }

pub data Conversion { menu: flat.Menu, reports: List<DishReport> }

pub fn convert(source: [u8], settings: Settings) -> Conversion {
  var conversion = Conversion { menu: flat.Menu(), reports: [] }
  var names = Set<Text>()
  for dish in nested.read(nested.parse(source)) { conversion.add(dish, settings, edit names) }
  conversion
}

// `names` has those of the listings so far.
fn Conversion.add(edit self, dish: Dish, settings: Settings, edit names: Set<Text>) {
  var counter = Counter()
  impossible = InvalidMenu { message: "{dish.name}: its rules allow no order at all" }
  whole = partial.of_dish(dish) else fail impossible
  old_count = counter.count(whole)
  if old_count.is_zero() { fail impossible }

  var listings = List<Listing>(), reports = List<ListingReport>()
  for draft in plan.drafts(dish, whole, settings.limits, edit counter) {
    var built = listing.build(dish, draft, edit counter)
    built.name = naming.claim_name(edit names, built.name)
    removals = report.removals(draft, settings.max_reported, edit counter)
    reports.push(ListingReport { name: built.name, scope: draft.scope, lost: draft.lost, removals })
    listings.push(built)
  }

  offered = Set.of(listings.flat_map(each => each.choices()))
  var discontinued = List<Id>(), unreachable = List<Id>()
  for id in 0..dish.choices.size {
    if offered.has(id) { continue }
    was_possible =
      whole.is_open(id) and whole.choose(id) is some(order) and not counter.count(order).is_zero()
    if was_possible { discontinued.push(id) } else { unreachable.push(id) }
  }

  dish_report = DishReport { dish, old_count, listings: reports, discontinued, unreachable }
  @record(dish, listings, dish_report, settings.limits.max_options)
}

// Checks a dish's listings, and only then takes them and their report.
fn Conversion.record(
  edit self,
  dish: Dish,
  listings: [Listing],
  dish_report: DishReport,
  max_options: Limit,
) {
  claim before flat.Menu.add(_, _, added) {
    every each in added {
      every group in each.groups { group.options.size <= max_options }
    }
  }

  if not listings.all(each => audit.passes(dish, each, max_options)) {
    panic("a listing differs from the old menu, so nothing was written")
  }

  if not overlap.is_ruled_out(listings) {
    panic("an order could be placed in two ways, so nothing was written")
  }

  @menu.add(dish, listings)
  @reports.push(dish_report)
}
