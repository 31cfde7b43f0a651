// The menus, settings and helpers that several modules' tests use.
import json
import ./combinations { Counter }
import ./convert { Conversion, Flattened, Settings }
import ./dish { Dish, Id }
import ./layout { Limit, Limits }
import ./nested
import ./partial { Partial }
import ./printing
import ./sales { Count, Entry, Sale }

// Limits for a test to draw.
pub type SmallLimit = Int where 1 <= it <= 8
pub type TightLimit = Int where 1 <= it <= 4

pub fn within(max_options: Limit, max_listings: Limit, max_reported: Limit = 1000) -> Settings {
  Settings { limits: Limits { max_options, max_listings }, max_reported }
}

// Takes one dish's groups, as JSON.
pub fn menu_with(groups: Str, price: Str = "10") -> Text {
  `{"dishes": [{"name": "Pizza", "price": ` + price + `, "groups": [` + groups + "]}]}"
}

pub fn dish_with(groups: Str) -> Dish { nested.read(nested.parse(menu_with(groups)))[0] }

pub fn started(dish: Dish) -> Partial {
  partial.of_dish(dish) else panic("the dish can be ordered")
}

// Converts a menu whose one dish has these groups.
pub fn converted(groups: [Text], settings: Settings, entries: List<Entry>? = none) -> Conversion {
  convert.convert(menu_with(groups.join(",")), settings, entries)
}

pub fn report_lines(conversion: Conversion) -> List<Text> {
  printing.report_text(conversion.reports, conversion.captions, conversion.sales)
    .lines()
    .map(line => Text(line))
}

// These two convert a dish, and don't check the result.

pub fn flattened(groups: [Text], max_options: Limit, max_listings: Limit) -> Flattened {
  flattened_dish(dish_with(groups.join(",")), [], within(max_options, max_listings))
}

pub fn flattened_dish(dish: Dish, sales_of_dish: [Sale], settings: Settings) -> Flattened {
  var taken = Set<Text>(), counter = Counter()
  convert.flatten(dish, sales_of_dish, settings, edit taken, edit counter)
}

// Each option is a name, which may be followed by a bar and more of its fields.
pub fn group(name: Str, least: Int, most: Int, options: [Str]) -> Text {
  written = options.map(option => {
    (option_name, fields) = option.cut('|')
    rest = if fields is some(more) { ", {more}" } else { "" }
    "\{\"name\": {json.quote(option_name)}{rest}}"
  })

  "\{\"name\": \"{name}\", \"min\": {least}, \"max\": {most}, \"options\": [{written.join(", ")}]}"
}

// A group of options that are named by a number, and all have the same fields.
pub fn numbered(name: Str, least: Int, most: Int, count: Size, fields: Str = "") -> Text {
  options = List.filled_by(count, at => "{name}{at + 1}{fields}")
  group(name, least, most, options.map(option => option[..]))
}

// Gives short names to a group that's written as JSON.
pub fn short(written: Str) -> Text { `{"short_names": true, ` + written[1..] }

pub fn sizes() -> Text {
  group("Size", 1, 1, ["Small", `Medium|"price": 2`, `Large|"price": 4`])
}

pub fn sides() -> Text {
  dressings = group("Dressing", 1, 1, [`Ranch|"allergens": ["milk"]`, `Oil|"price": 0.25`])
  salad = `Salad|"price": 1, "allergens": ["celery"], "groups": [` + dressings + "]"
  group("Side", 1, 1, ["Fries", salad])
}

// Takes the paths of one order, separated by "; ".
pub fn sold(count: Count, paths: Str = "") -> Entry {
  choices = paths.split_text("; ").filter(path => not path.is_empty()).map(path => Text(path))
  Entry { dish: "Pizza", choices, count }
}

// Returns a line for each listing's groups, and then how many sales were lost.
pub fn for_sales(
  groups: [Text],
  entries: List<Entry>,
  max_options: Limit,
  max_listings: Limit = 1,
) -> List<Text> {
  conversion = converted(groups, within(max_options, max_listings), entries)
  lines = conversion.menu.listings.map(listing => {
    listing.groups
      .map(each => "{each.min}-{each.max} of {each.options.map(option => option.name).join(" / ")}")
      .join(", ")
  })

  lines + ["{lost_sales(conversion)} lost"]
}

pub fn lost_sales(conversion: Conversion) -> Int {
  told = conversion.sales else panic("there were sales")
  told.dishes.sum(takings => sales.total(takings.lost))
}

pub fn id(dish: Dish, name: Str) -> Id {
  dish.choices.find_where(choice => choice.name == name) else panic("no such choice")
}

pub fn names(dish: Dish, ids: [Id]) -> Text { ids.map(id => dish.choices[id].name).join(" ") }
