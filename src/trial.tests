// Runs the conversion on random dishes.
import json
import ./convert { Conversion, Settings }
import ./dish { Dish }
import ./model
import ./nested { InvalidMenu, MenuDish }
import ./random_menu { random_dish, random_sales }
import ./sales { Entry }

// A dish that's small enough for the model to list its `orders`, with any sales of them.
pub data Trial { written: MenuDish, orders: List<model.Order>, entries: List<Entry>? }

// Returns none if the model finds that the dish has no order.
pub fn draw(seed: u64, has_sales: Bool, has_unique_names: Bool = false) -> Trial? {
  written = random_dish(seed, has_unique_names: has_unique_names)
  orders = model.old_orders(written)
  if orders.is_empty() { return none }

  Trial { written, orders, entries: if has_sales { random_sales(seed, orders) } else { none } }
}

pub fn Trial.converted(self, settings: Settings) -> Conversion {
  convert_dish(@written, settings, @entries)
}

pub fn convert_dish(
  written: MenuDish,
  settings: Settings,
  entries: List<Entry>? = none,
) -> Conversion {
  source = json.encode_deep(nested.Menu { dishes: [written] }) catch _ { panic("it's too deep") }
  convert.convert(source, settings, entries)
}

pub fn read_dish(written: MenuDish) -> Dish { nested.read(nested.Menu { dishes: [written] })[0] }

// Returns none if `attempt` refuses a random dish for having no order. Any other refusal fails.
pub fn if_orderable<T>(attempt: fn() -> T fails InvalidMenu) -> T? {
  attempt() catch InvalidMenu { message: "Dish: its rules allow no order at all" } { return none }
}

// Returns every order that the new menu allows, by the model.
pub fn new_orders(conversion: Conversion) -> List<model.Order> {
  conversion.menu.listings.flat_map(listing => model.new_orders(listing))
}
