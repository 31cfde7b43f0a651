// Looks an order up in the record of losses.
import ./combinations { nat }
import ./dish { Id }
import ./report { DishReport, Removal, Unoffered, describes, is_removed, is_reported }

// Returns true if it's plain that the report has this order among those that are lost.
pub fn is_among_losses(report: DishReport, order: [Id]) -> Bool {
  claim if result { is_reported(report, order) }

  report.listings.any(listing => {
    not listing.lost.is_zero()
      and listing.answers.all(answer => answer.is_given_by(order))
      and listing.removals.any(removal => fits(removal, order))
  })
}

fn fits(removal: Removal, order: [Id]) -> Bool {
  claim if result { describes(removal, order) }

  match removal {
    :choice(id) => order.has(id)
    :too_many(among, most) => among.count(id => order.has(id)) > most
    :too_few(among, least) => among.count(id => order.has(id)) < least
    :combinations(unoffered) => has_removed_combination(unoffered, order)
  }
}

fn has_removed_combination(unoffered: Unoffered, order: [Id]) -> Bool {
  claim if result { is_removed(order, unoffered) }

  picked = order.filter(id => unoffered.among.has(id))
  is_cut_short = nat(unoffered.listed.size).compare(unoffered.count) < 0
  if not is_cut_short { return unoffered.listed.has(picked) }

  (unoffered.group.min > 0 or not picked.is_empty()) and unoffered.group.options.all(option => {
    picked.any(id => not option.choices.has(id))
      or option.choices.any(id => not order.has(id) and unoffered.among.has(id))
  })
}
