// The whole conversion, from the old menu's bytes to the new menu.
import ./combinations { Counter }
import ./flat
import ./layout
import ./listing
import ./nested { InvalidMenu }
import ./partial

pub fn convert(source: [u8]) -> flat.Menu {
  var menu = flat.Menu { listings: [] }
  for dish in nested.read(source) {
    var counter = Counter()
    impossible = InvalidMenu { message: "{dish.name}: its rules allow no order at all" }
    whole = partial.of_dish(dish) else fail impossible
    if counter.count(whole).is_zero() { fail impossible }

    sections = layout.arrange(dish, whole, Size.max_items(), edit counter)
    menu.add(dish, listing.build(dish, dish.name, whole, sections))
  }

  menu
}
