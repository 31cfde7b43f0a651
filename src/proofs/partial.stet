// The lemmas and terms behind the claims that narrowing an order loses no way to finish it.
part of partial

spec fn fits(order: [Id], id: Int, mark: Mark) -> Bool {
  mark is :open or (any chosen in order { chosen == id }) == (mark is :chosen)
}

spec fn fits_all(order: [Id], marks: [Mark]) -> Bool {
  every id, mark in marks { fits(order, id, mark) }
}

proof fn picks_by_marks(order: [Id], among: [Id], marks: [Mark]) {
  require fits_all(order, marks), every id in among { id < marks.size }
  claim picks(order, among)
    == among.count(id => marks.get(id) == :chosen)
      + picks(order, among.filter(id => marks.get(id) == :open))

  if among.size > 0 { picks_by_marks(order, among[..among.size - 1], marks) }
}

proof fn one_pick_is_among(rule: Rule, ids: [Id]) {
  require allows_just_one_of(rule, ids)
  claim every order: List<Id> {
    every id in ids {
      every other in rule.among {
        if follows(order, rule) and order.has(id) and order.has(other) { other == id }
      }
    }
  }
}

proof fn picks_by_decisions(order: [Id], among: [Id], start: Partial) {
  require finishes(order, start)
  claim picks(order, among)
    == among.count(id => start.chosen.has(id))
      + picks(order, among.filter(id => not start.chosen.has(id) and start.open.has(id)))

  if among.size > 0 { picks_by_decisions(order, among[..among.size - 1], start) }
}
