// The whole conversion, from the old menu's bytes to the new menu and its report.
import ./audit
import ./caption { Caption }
import ./combinations { Counter }
import ./dish { Dish, Id }
import ./flat { Listing, MenuListing }
import ./layout { Limit, Limits }
import ./listing
import ./losses
import ./meaning
import ./naming { ListingName }
import ./nested { InvalidMenu, MenuDish }
import ./overlap
import ./partial
import ./plan
import ./promises
import ./recording
import ./report { DishReport }
import ./sales { Entry, Sale }
import ./takings { SalesReport, Takings }
import ./totals

part proofs/convert

// `max_reported` is how many the report spells out of a group's removed combinations, and of a
// dish's lost orders that sold.
pub data Settings { limits: Limits, max_reported: Limit }

// `reports` and `captions` have an item for each dish.
pub data Conversion {
  menu: flat.Menu,
  reports: List<DishReport>,
  captions: List<List<Caption>>,
  sales: SalesReport?,
}

// All that one dish becomes.
pub data Flattened { listings: List<Listing>, report: DishReport, captions: List<Caption> }

// `entries` is none if the run has no record of sales.
pub fn convert(source: [u8], settings: Settings, entries: List<Entry>? = none) -> Conversion {
  claim if succeeds {
    promises.is_flattened(source, result.menu, result.reports, settings.limits.max_options)
  }

  old_menu = nested.parse(source)
  dishes = nested.read(old_menu)
  matched = sales.match_up(dishes, entries else [])
  max_options = settings.limits.max_options
  var menu = flat.Menu(), reports = List<DishReport>(), all_takings = List<Takings>()
  var captions = List<List<Caption>>(), names = Set.of(dishes.map(dish => dish.name))
  for at, dish in dishes {
    invariant promises.keeps_menu(old_menu.dishes[..at], menu.listings, reports, max_options)

    var counter = Counter()
    flattened = flatten(dish, matched.by_dish[at], settings, edit names, edit counter)
    verify(dish, flattened, max_options, edit counter)
    all_takings.push(takings.of_dish(flattened.listings, flattened.report, matched.by_dish[at]))

    spec earlier = menu.listings
    menu.add(dish, flattened.listings)
    spec added = menu.listings[earlier.size..]
    proof one_more_dish(old_menu.dishes, dish, flattened, earlier, added, reports, max_options)
    reports.push(flattened.report)
    captions.push(flattened.captions)
  }

  told = SalesReport {
    dishes: all_takings,
    skipped: matched.skipped,
    max_reported: settings.max_reported,
  }

  Conversion { menu, reports, captions, sales: if entries is none { none } else { told } }
}

// Nothing that `flatten` makes is trusted until it has come through here.
fn verify(dish: Dish, flattened: Flattened, max_options: Limit, edit counter: Counter) {
  claim is_verified(dish, flattened, max_options)
  claim totals.add_up(flattened.listings, flattened.report)

  listings = flattened.listings
  if listings.is_empty() or not listings.all(each => audit.passes(dish, each, max_options)) {
    panic("a listing differs from the old menu, so nothing was written")
  }

  if not overlap.is_ruled_out(listings) {
    panic("an order could be placed in two ways, so nothing was written")
  }

  if not losses.are_reported_exactly(dish, listings, flattened.report, edit counter) {
    panic("the report differs from the orders that are lost, so nothing was written")
  }

  if not totals.add_up(listings, flattened.report) {
    panic("the orders kept and lost don't add up, so nothing was written")
  }
}

// `names` has those of all the dishes, and of the listings so far.
pub fn flatten(
  dish: Dish,
  sold: [Sale],
  settings: Settings,
  edit names: Set<Text>,
  edit counter: Counter,
) -> Flattened {
  claim if succeeds { result.report.dish == dish }

  impossible = InvalidMenu { message: "{dish.name}: its rules allow no order at all" }
  whole = partial.of_dish(dish) else fail impossible
  if counter.count(whole).is_zero() { fail impossible }

  // A dish's name is free only for its own listings.
  _ = names.swap_remove(dish.name)

  drafts = plan.drafts(dish, whole, sold, settings.limits, edit counter)
  var listings = List<Listing>(), own_names = List<ListingName>()
  for draft in drafts {
    (built, name) = listing.build(dish, draft, edit names, edit counter)
    listings.push(built)
    own_names.push(name)
  }

  _ = names.add(dish.name)

  told = recording.of_dish(dish, whole, drafts, listings, settings.max_reported, edit counter)
  var captions = List<Caption>()
  for at, draft in drafts {
    removals = told.listings[at].removals
    captions.push(caption.for_losses(dish, draft, own_names[at], listings, removals, edit counter))
  }

  Flattened { listings, report: told, captions }
}
