fn group(least: Size, most: Size, options: [List<Id>]) -> Group {
  Group {
    name: "",
    min: least,
    max: most,
    options: options.map(choices => Option { name: "", choices, cents: 0, allergens: [] }),
  }
}

fn listing(included: List<Id>, groups: List<Group>) -> Listing {
  Listing { name: "", included, cents: 0, allergens: [], groups }
}

test "the options of a pick of one may share choices, but not all of them" {
  expect is_ruled_out([listing([], [group(1, 1, [[0], [0, 1], [1]])])])
  expect not is_ruled_out([listing([], [group(1, 1, [[0, 1], [0, 1]])])])
  expect not is_ruled_out([listing([], [group(1, 1, [[0, 1], [1, 0]])])])
}

test "a choice can't be had from two places, and an option has to change the order" {
  expect is_ruled_out([listing([3], [group(0, 2, [[0], [1]]), group(0, 1, [[2]])])])
  expect not is_ruled_out([listing([], [group(0, 2, [[0], [0, 1]])])])
  expect not is_ruled_out([listing([], [group(0, 1, [[0]]), group(0, 1, [[0]])])])
  expect not is_ruled_out([listing([0], [group(0, 1, [[0]])])])
  expect not is_ruled_out([listing([], [group(0, 1, [[]])])])
}

test "two listings can't have an order in common" {
  plain = listing([], [group(0, 1, [[0]])])
  expect is_ruled_out([plain, listing([1], plain.groups)])
  expect is_ruled_out([listing([], [group(1, 1, [[1], [0, 2]])]), plain])
  expect not is_ruled_out([plain, plain])
  expect not is_ruled_out([plain, listing([0], [])])
  expect not is_ruled_out([plain, listing([], [group(0, 1, [[1]])])])
  expect not is_ruled_out([listing([], [group(1, 1, [[1], [0]])]), listing([2], []), plain])
}
