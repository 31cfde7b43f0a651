import ./samples { for_sales, group, numbered, sold }

test "a long pick of one keeps its best sellers, in the menu's order" {
  entries = [sold(2, "F > F2"), sold(1200, "F > F4"), sold(5, "F > F3"), sold(42, "F > F1")]
  expect for_sales([numbered("F", 1, 1, 4)], entries, 2) == ["1-1 of F1 / F4", "7 lost"]
}

test "the menu's order settles a tie between options, even if they never sold" {
  entries = [sold(3, "F > F5"), sold(9, "F > F4"), sold(3, "F > F3"), sold(8)]
  expect for_sales([numbered("F", 0, 1, 5)], entries, 2) == ["0-1 of F3 / F4", "3 lost"]
  expect for_sales([numbered("F", 0, 1, 5)], entries, 4) == ["0-1 of F1 / F3 / F4 / F5", "0 lost"]
}

fn fries_or_salad(least: Int) -> Text {
  salad = `Salad|"groups": [` + samples.short(group("No", 0, 2, ["Nuts", "Feta"])) + "]"
  group("Side", least, 1, ["Fries", salad])
}

const no_nuts = "Side > Salad > No > Nuts"
const no_feta = "Side > Salad > No > Feta"

test "a combined group keeps its best sellers" {
  entries = [
    sold(4, "{no_nuts}; {no_feta}"),
    sold(7, "Side > Fries"),
    sold(3, no_feta),
    sold(6, "Side > Salad"),
    sold(5, no_nuts),
  ]

  expect for_sales([fries_or_salad(1)], entries, 4)
    == ["1-1 of Fries / Salad / Salad (Nuts) / Salad (Nuts, Feta)", "3 lost"]
}

test "a tie between combinations goes to one that keeps a choice, and then to the simplest" {
  entries = [sold(9, "{no_nuts}; {no_feta}"), sold(2, "Side > Salad"), sold(2, no_feta), sold(50)]
  expect for_sales([fries_or_salad(0)], entries, 2)
    == ["0-1 of Salad / Salad (Nuts, Feta)", "2 lost"]
  expect for_sales([fries_or_salad(0)], entries, 4)
    == ["0-1 of Fries / Salad / Salad (Nuts, Feta) / Salad (Feta)", "0 lost"]

  ties = [sold(9, no_nuts), sold(2, "Side > Salad"), sold(2, no_feta)]
  expect for_sales([fries_or_salad(0)], ties, 2) == ["0-1 of Salad (Nuts) / Salad (Feta)", "2 lost"]
}

test "two long groups keep what sells together" {
  // A2 and B1 sell best, but never together.
  entries = [sold(5, "A > A3; B > B1"), sold(4, "A > A2; B > B2"), sold(4, "A > A2; B > B3")]
  groups = [numbered("A", 1, 1, 3), numbered("B", 1, 1, 3)]
  expect for_sales(groups, entries, 1) == ["1-1 of A3, 1-1 of B1", "8 lost"]
  expect for_sales(groups.reversed(), entries, 1) == ["1-1 of B1, 1-1 of A3", "8 lost"]
}
