import ./samples { dish_with, group, sides, sizes }

// The choices are 0 Small, 1 Medium, 2 Large, 3 Ham, 4 Egg, 5 Fries, 6 Salad, 7 Ranch and 8 Oil.
fn pizza() -> Dish {
  ham = `Ham|"price": 1, "prices": [{"when": {"Size": ["Large"]}, "price": 2}]`
  egg = `Egg|"not_with": {"Size": ["Small"]}`
  dish_with([sizes(), group("Extras", 0, 2, [ham, egg]), sides()].join(","))
}

fn option(choices: List<Id>, cents: Int, allergens: List<Text> = []) -> Option {
  Option { name: "", choices, cents, allergens }
}

fn large() -> Listing {
  extras = Group { name: "", min: 0, max: 2, options: [option([3], 200), option([4], 0)] }
  salad = option([6, 7], 100, ["celery", "milk"])
  side = Group { name: "", min: 1, max: 1, options: [option([5], 0), salad] }
  Listing { name: "", included: [2], cents: 1400, allergens: [], groups: [extras, side] }
}

fn passes_after(change: fn(edit Listing)) -> Bool {
  var listing = large()
  change(edit listing)
  passes(pizza(), listing, 20)
}

test "a right listing passes, if it's within the limit" {
  expect passes(pizza(), large(), 2)
  expect not passes(pizza(), large(), 1)
}

test "a wrong price fails" {
  expect not passes_after(listing => listing.cents += 1)
  expect not passes_after(listing => listing.groups[0].options[0].cents = 100)

  // Ham has no one price while the size is left open.
  expect not passes_after(listing => {
    listing.included = []
    listing.cents = 1000
    options: List<Option> = [option([1], 200), option([2], 400)]
    listing.groups.push(Group { name: "", min: 1, max: 1, options })
  })
}

test "an order that wasn't allowed fails" {
  expect not passes_after(listing => listing.groups[1].min = 0)
  expect not passes_after(listing => listing.groups[1].max = 2)
  expect not passes_after(listing => listing.groups[1].options.push(option([6], 100, ["celery"])))
  expect not passes_after(listing => listing.groups[1].options.push(option([5, 8], 25)))
  expect not passes_after(listing => listing.groups[1].options.push(option([5, 4], 0)))
  expect not passes_after(listing => listing.groups[0].options.push(option([9], 0)))
  expect not passes_after(listing => {
    listing.included = [0]
    listing.cents = 1000
    listing.groups[0].options[0].cents = 100
  })
}

test "a missing or an extra allergen note fails" {
  expect not passes_after(listing => listing.groups[1].options[1].allergens = ["celery"])
  expect not passes_after(listing => listing.allergens = ["milk"])
}

test "a group that can't be filled, or whose options can't be picked, fails" {
  expect not passes_after(listing => listing.groups[1].options = [])
  expect not passes_after(listing => listing.groups[0].min = 3)
  expect not passes_after(listing => listing.groups[0].max = 0)
  expect not passes_after(listing => {
    listing.groups[0].min = 2
    _ = listing.groups[0].options.pop()
  })
}
