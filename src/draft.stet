// Finds the way of fitting one listing to the option limit that keeps the most orders.
//
// Cutting a section down to a few combinations always fits, but one awkward extra can tie a whole
// group together, and then that loses nearly everything. So this also tries withdrawing such
// extras, and rationing the group as several independent picks of one.
import big { Nat }
import ./combinations { Counter }
import ./dish { Dish, Id }
import ./layout { Combined, Limit, Plain, Section }
import ./partial { Partial }
import ./questions { Answer }

pub data Draft {
  scope: Partial,         // the listing stands for the old orders that finish this
  answers: List<Answer>,  // the splits that led to that scope
  rationed: List<Plain>,  // groups whose maximum was shared out
  withdrawn: List<Id>,    // choices that the listing does without
  order: Partial,         // the scope, after those two changes
  sections: List<Section>,
  lost: Nat,
}

// Returns none if no order finishes `scope`.
pub fn best(
  dish: Dish,
  scope: Partial,
  answers: [Answer],
  limit: Limit,
  edit counter: Counter,
) -> Draft? {
  total = counter.count(scope)
  if total.is_zero() { return none }

  fitter = Fitter { dish, limit, total }
  sections = layout.arrange(dish, scope, limit, edit counter)
  lost = fitter.lost_by(sections)
  start = Draft { scope, answers, rationed: [], withdrawn: [], order: scope, sections, lost }

  var found = copy start
  fitter.try_withdrawing(start, edit found, edit counter)
  if fitter.ration(start, edit counter) is some(rationed) {
    fitter.try_withdrawing(rationed, edit found, edit counter)
  }

  found
}

// `total` is the number of orders in the listing's scope.
type Fitter { dish: read Dish, limit: Limit, total: Nat }

fn Fitter.lost_by(self, sections: [Section]) -> Nat {
  @total.checked_sub(layout.order_count(sections)) else panic("arranging adds no order")
}

// Returns none if no order is left.
fn Fitter.narrowed(self, take draft: Draft, order: Partial?, edit counter: Counter) -> Draft? {
  draft.order = try order
  if counter.count(draft.order).is_zero() { return none }
  draft.sections = layout.arrange(@dish, draft.order, @limit, edit counter)
  draft.lost = @lost_by(draft.sections)
  draft
}

fn Draft.trimmed(self) -> List<Combined> {
  @sections.filter_map(section => {
    if section is :combined(combined) and not combined.removed.is_zero() { combined } else { none }
  })
}

// Withdraws one extra after another, and puts each draft in `found` if it loses less.
fn Fitter.try_withdrawing(self, take draft: Draft, edit found: Draft, edit counter: Counter) {
  loop {
    if draft.lost.compare(found.lost) < 0 { found = copy draft }

    // Stop once too few orders are left to do better, even if all of them were kept.
    if counter.count(draft.order).add(found.lost).compare(@total) <= 0 { return }

    extra = @most_awkward_extra(draft) else return
    without = draft.order.rule_out([extra])
    draft.withdrawn.push(extra)
    draft = @narrowed(draft, without, edit counter) else return
  }
}

// An extra is a choice from a "pick several" group, so a size is never one.
fn Fitter.most_awkward_extra(self, draft: Draft) -> Id? {
  for combined in draft.trimmed() {
    for question in questions.by_influence(@dish, draft.order, combined) {
      if question is [id] and @dish.groups[@dish.choices[id].group].max > 1 { return id }
    }
  }

  none
}

// Turns each "pick up to n" in a trimmed section into picks of one from n parts of its choices.
// Returns none if there's no such group.
fn Fitter.ration(self, take draft: Draft, edit counter: Counter) -> Draft? {
  var order = copy draft.order
  for combined in draft.trimmed() {
    rule = combined.part.rules.first_where(
      rule => rule.trigger is none and 1 < rule.max < rule.among.size
    ) else continue
    plain = layout.share_out(rule, rule.among.size.ceil_div(rule.max))
    order = try order.replace_rule(rule, plain.shares)
    draft.rationed.push(plain)
  }

  if draft.rationed.is_empty() { none } else { @narrowed(draft, order, edit counter) }
}
