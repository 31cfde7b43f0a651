// The whole conversion, from the old menu's bytes to the new menu and its report.
import ./combinations { Counter }
import ./dish { Dish }
import ./flat
import ./layout { Limit }
import ./listing
import ./nested { InvalidMenu }
import ./partial
import ./report { DishReport, ListingReport }

pub data Settings {
  max_options: Limit,  // in a group
  max_listed: Size,    // of a group's removed combinations, in the report
}

pub data Conversion { menu: flat.Menu, reports: List<DishReport> }

pub fn convert(source: [u8], settings: Settings) -> Conversion {
  var conversion = Conversion { menu: flat.Menu { listings: [] }, reports: [] }
  for dish in nested.read(source) { conversion.add(dish, settings) }
  conversion
}

fn Conversion.add(edit self, dish: Dish, settings: Settings) {
  var counter = Counter()
  impossible = InvalidMenu { message: "{dish.name}: its rules allow no order at all" }
  whole = partial.of_dish(dish) else fail impossible
  old_count = counter.count(whole)
  if old_count.is_zero() { fail impossible }

  sections = layout.arrange(dish, whole, settings.max_options, edit counter)
  @menu.add(dish, listing.build(dish, dish.name, whole, sections))

  lost = old_count.checked_sub(layout.order_count(sections)) else panic("no order is added")
  removals = report.removals(sections, settings.max_listed, edit counter)
  listings = [ListingReport { name: dish.name, scope: whole, lost, removals }]
  @reports.push(DishReport { dish, old_count, listings })
}
