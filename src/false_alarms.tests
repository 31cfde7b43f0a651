import ./samples { flattened, numbered, sides, sizes }

// The choices are 0 Small, 1 Medium, 2 Large, 3 Fries, 4 Salad, 5 Ranch, 6 Oil, and 7 to 10 for T.
// With two options to a group, Large and Salad (Oil) are lost, and T is shared out.
fn passes_after(change: fn(edit ListingReport)) -> Bool {
  pizza = flattened([sizes(), sides(), numbered("T", 1, 3, 4)], 2, 1)
  var told = copy pizza.report.listings[0]
  expect are_ruled_out(pizza.listings[0], told)
  change(edit told)
  are_ruled_out(pizza.listings[0], told)
}

fn passes_with(change: fn(edit Unoffered)) -> Bool {
  passes_after(
    told => for edit removal in told.removals {
      if edit removal is :combinations(unoffered) { change(edit unoffered) }
    }
  )
}

test "a choice or a count that's still offered can't be reported" {
  expect not passes_after(told => told.removals.push(:choice(each(0, 5, 10))))
  expect not passes_after(told => told.removals.push(:too_many([7, 8], 1)))
  expect not passes_after(told => told.removals.push(:too_few([9, 10], 1)))
}

test "a combination that's still offered can't be reported" {
  expect not passes_with(unoffered => unoffered.listed.push([4, 5]))
  expect not passes_with(unoffered => _ = unoffered.group.options.pop())
  expect not passes_with(unoffered => unoffered.among.push(7))
}

test "a listing's orders have to be on its side of each split" {
  expect passes_after(told => told.answers = [Answer { question: [0, 1], has_any: true }])
  expect not passes_after(told => told.answers = [
    Answer { question: [0], has_any: each(true, false) },
  ])
}
