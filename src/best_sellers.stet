// Lets sales decide what's kept of the sections that are too long for the option limit.
import ./combinations { Counter }
import ./dish { Id, Rule, between }
import ./division
import ./layout { Combined, Limit, Plain, Section }
import ./objective { Loss, Stakes }
import ./sales { Sale, total }

pub data Cut { sections: List<Section>, loss: Loss }

// `kept` has the sales that the sections keep between them.
fn cut_of(take sections: List<Section>, kept: [Sale], stakes: Stakes) -> Cut {
  Cut { loss: stakes.loss(total(kept), layout.order_count(sections)), sections }
}

// A sale is lost if any section loses it, so what one section should keep depends on the others.
// The first to choose has the most say, so they take turns in both directions.
pub fn keep(
  sections: [Section],
  sold: [Sale],
  stakes: Stakes,
  limit: Limit,
  edit counter: Counter,
) -> Cut {
  turns = List<Size>.filled_by(sections.size, at => at).filter(at => sections[at].loses_orders())
  forward = in_turn(sections, turns, sold, stakes, limit, edit counter)
  if turns.size < 2 { return forward }

  backward = in_turn(sections, turns.reversed(), sold, stakes, limit, edit counter)
  if backward.loss.is_below(forward.loss) { backward } else { forward }
}

// Each section first chooses for the sales that those before it keep, and then again for those that
// all the others keep, until that stops helping.
fn in_turn(
  take sections: List<Section>,
  turns: [Size],
  sold: [Sale],
  stakes: Stakes,
  limit: Limit,
  edit counter: Counter,
) -> Cut {
  var left = copy sold
  for at in turns {
    sections[at] = recut(sections[at], left, limit)
    left = kept_by([sections[at]], left, edit counter)
  }

  // The last to choose has already seen what all the others keep.
  var best = cut_of(sections, left, stakes), settled = 1, turn = 0
  while settled < turns.size {
    at = turns[turn % turns.size]
    others = turns.filter(other => other != at).map(other => best.sections[other])
    at_stake = kept_by(others, sold, edit counter)
    var changed = copy best.sections
    changed[at] = recut(best.sections[at], at_stake, limit)
    kept = kept_by([changed[at]], at_stake, edit counter)
    next = cut_of(changed, kept, stakes)
    if next.loss.is_below(best.loss) {
      best = next
      settled = 0
    }

    settled += 1
    turn += 1
  }

  best
}

// Returns the sales that all these sections allow, of some that the old menu did.
pub fn kept_by(sections: [Section], sold: [Sale], edit counter: Counter) -> List<Sale> {
  var kept = copy sold
  for section in sections {
    if not section.loses_orders() { continue }
    match section {
      :plain(plain) => kept.retain(sale => plain.allows(sale.order))
      :combined(combined) => {
        among = section.choices()
        offered = Set.of(combined.offered(edit counter))
        kept.retain(sale => offered.has(sale.choices_among(among)))
      }
    }
  }

  kept
}

fn recut(section: Section, sold: [Sale], limit: Limit) -> Section {
  match section {
    :plain(plain) => if plain.rule.max == 1 {
      :plain(best_options(plain.rule, sold, limit))
    } else {
      :plain(division.improve(plain, sold, limit, plain.rule.max))
    }
    :combined(combined) => :combined(Combined {
      ..copy combined,
      favorites: best_combinations(combined, sales.merged(sold, combined.part.open)),
    })
  }
}

fn best_options(rule: Rule, sold: [Sale], limit: Limit) -> Plain {
  among = sales.ranked(rule.among, sold).first_items(limit).sorted()
  Plain { rule, shares: [between(among, rule.min, rule.max)] }
}

// A tie for the last places is settled as it would be without sales.
fn best_combinations(combined: Combined, take sold: List<Sale>) -> List<List<Id>> {
  room = combined.kept - Int(combined.is_optional)
  if combined.is_optional { sold.retain(sale => not sale.order.is_empty()) }
  sold.sort_by_int(sale => -sale.count)
  if sold.size <= room { return sold.map(sale => sale.choices()) }

  least = sold[room - 1].count
  var found = Set.of(sold.filter(sale => sale.count > least).map(sale => sale.choices()))
  tied = sold
    .filter(sale => sale.count == least)
    .map(sale => sale.choices())
    .sorted_by(ids => (ids.size, ids[..]))
  layout.fill_with_simplest(edit found, room, combined.part.open, tied, id => {
    tied.first_where(ids => ids.has(id))
  })

  found.keys()
}
