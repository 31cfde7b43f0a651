// A slow, plain model of both menus, which lists every order. It works on the menus as they're
// written, and calls none of the converter's code.
import ./flat
import ./nested { Condition, MenuDish, MenuGroup, MenuOption }

// `choices` are full paths. Both lists are sorted.
pub data Order { choices: List<Text>, cents: Int, allergens: List<Text> }

data Picked { path: Text, option: MenuOption }

// Returns the positions in each way of picking from `least` to `most` of `size` options.
fn subsets(size: Size, least: Int, most: Int) -> List<List<Size>> {
  var all: List<List<Size>> = [[]]
  for at in 0..size {
    all += all.filter(some_of => some_of.size < most).map(taken => taken + [at])
  }

  all.filter(taken => taken.size >= least)
}

fn pairings<T: Copy + Owned>(firsts: [List<T>], seconds: [List<T>]) -> List<List<T>> {
  firsts.flat_map(first => seconds.map(second => first + second))
}

fn fillings(groups: [MenuGroup], prefix: Str) -> List<List<Picked>> {
  var all: List<List<Picked>> = [[]]
  for group in groups {
    var ways = List<List<Picked>>()
    for positions in subsets(group.options.size, group.min, group.max) {
      var filled: List<List<Picked>> = [[]]
      for at in positions {
        option = group.options[at]
        path = "{prefix}{group.name} > {option.name}"
        own: List<Picked> = [Picked { path, option }]
        filled = pairings(filled, fillings(option.groups, "{path} > ").map(inner => own + inner))
      }

      ways += filled
    }

    all = pairings(all, ways)
  }

  all
}

fn has_one(paths: [Text], group: Str, names: [Text]) -> Bool {
  names.any(name => paths.has("{group} > {name}"))
}

fn meets(paths: [Text], condition: Condition) -> Bool {
  condition.all((group, names) => has_one(paths, group, names))
}

fn order(choices: [Text], cents: Int, allergens: [Text]) -> Order {
  Order { choices: choices.sorted(), cents, allergens: Set.of(allergens).keys().sorted() }
}

pub fn old_orders(dish: MenuDish) -> List<Order> {
  fillings(dish.groups, "").filter_map(picks => {
    paths = picks.map(pick => pick.path)
    var cents = dish.price.units, allergens = dish.allergens.map(note => Text(note))
    for pick in picks {
      option = pick.option
      if not meets(paths, option.only_with) { return none }
      if option.not_with.any((group, names) => has_one(paths, group, names)) { return none }
      special = option.prices.first_where(special => meets(paths, special.when))
      cents += (special?.price else option.price).units
      for note in option.allergens { allergens.push(note) }
    }

    order(paths, cents, allergens)
  })
}

pub fn new_orders(listing: flat.MenuListing) -> List<Order> {
  var all: List<List<flat.MenuOption>> = [[]]
  for group in listing.groups {
    ways = subsets(group.options.size, group.min, group.max)
    all = pairings(all, ways.map(positions => positions.map(at => group.options[at])))
  }

  all.map(
    picks => order(
      listing.choices + picks.flat_map(pick => pick.choices),
      listing.price.units + picks.sum(pick => pick.price.units),
      listing.allergens + picks.flat_map(pick => pick.allergens),
    )
  )
}

// Takes a listing as it's arranged, and returns its price followed by each option's, as they should
// be written. Where a customer has to pick just so many, what all the options cost extra goes into
// the listing's price, here a cent at a time.
pub fn listed_cents(listing: flat.Listing) -> List<Int> {
  var all: List<Int> = [listing.cents]
  for group in listing.groups {
    var surcharges = group.options.map(option => option.cents)
    while group.min > 0 and group.max <= group.min and not surcharges.has(0) {
      for edit cents in surcharges { cents -= 1 }
      all[0] += group.min
    }

    all += surcharges
  }

  all
}
