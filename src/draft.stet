// Finds the way of fitting one listing to the option limit that keeps the most sales, and then
// the most orders.
//
// Cutting a section down to a few combinations always fits, but one awkward extra can tie a whole
// group together, and then that loses nearly everything. So this also tries withdrawing such
// extras, and rationing the group as several independent picks of one.
import big { Nat }
import ./best_sellers
import ./combinations { Counter }
import ./dish { Dish, Id }
import ./layout { Combined, Limit, Plain, Section }
import ./partial { Partial }
import ./questions { Answer }
import ./sales { Sale, total }

pub data Draft {
  scope: Partial,         // the listing stands for the old orders that finish this
  answers: List<Answer>,  // the splits that led to that scope
  rationed: List<Plain>,  // groups whose maximum was shared out
  withdrawn: List<Id>,    // choices that the listing does without
  order: Partial,         // the scope, after those two changes
  sections: List<Section>,
  lost: Nat,
  lost_sales: Int = 0,
}

// Returns those of its scope's sales that the listing keeps.
pub fn Draft.kept(self, sold: [Sale], edit counter: Counter) -> List<Sale> {
  best_sellers.kept_by(@sections, @within_order(sold), edit counter)
}

fn Draft.within_order(self, sold: [Sale]) -> List<Sale> {
  sold.filter(sale => {
    not sale.order.any(id => @withdrawn.has(id))
      and @rationed.all(plain => plain.allows(sale.order))
  })
}

fn Draft.loses_more_than(self, lost_sales: Int, lost: Nat) -> Bool {
  if @lost_sales == lost_sales { @lost.compare(lost) > 0 } else { @lost_sales > lost_sales }
}

// `sold` has the sales that finish `scope`. Returns none if no order does.
pub fn best(
  dish: Dish,
  scope: Partial,
  answers: [Answer],
  sold: [Sale],
  limit: Limit,
  edit counter: Counter,
) -> Draft? {
  count = counter.count(scope)
  if count.is_zero() { return none }

  fitter = Fitter { dish, limit, total: count, sold }
  sections = layout.arrange(dish, scope, limit, edit counter)
  lost = fitter.lost_by(sections)
  start = Draft { scope, answers, rationed: [], withdrawn: [], order: scope, sections, lost }

  var found = fitter.for_sales(start, edit counter)
  fitter.try_withdrawing(start, edit found, edit counter)
  if fitter.ration(start, edit counter) is some(rationed) {
    fitter.consider(rationed, start, edit found, edit counter)
    fitter.try_withdrawing(rationed, edit found, edit counter)
  }

  found
}

// `total` is the number of orders in the listing's scope.
type Fitter { dish: read Dish, limit: Limit, total: Nat, sold: [Sale] }

fn Fitter.lost_by(self, sections: [Section]) -> Nat {
  @total.checked_sub(layout.order_count(sections)) else panic("arranging adds no order")
}

// Returns none if no order is left.
fn Fitter.narrowed(self, take draft: Draft, order: Partial?, edit counter: Counter) -> Draft? {
  draft.order = try order
  if counter.count(draft.order).is_zero() { return none }
  draft.sections = layout.arrange(@dish, draft.order, @limit, edit counter)
  draft.lost = @lost_by(draft.sections)
  draft
}

fn Fitter.for_sales(self, take draft: Draft, edit counter: Counter) -> Draft {
  if @sold.is_empty() { return draft }

  cut = best_sellers.keep(draft.sections, draft.within_order(@sold), @limit, edit counter)
  draft.lost = @lost_by(cut.sections)
  draft.lost_sales = total(@sold) - cut.sold
  draft.sections = cut.sections
  draft
}

// Puts `draft`, which narrows `wider`, in `found` if it loses less.
fn Fitter.consider(self, draft: Draft, wider: Draft, edit found: Draft, edit counter: Counter) {
  // Narrowing only helps if a section comes apart, and going through the sales takes a while.
  if draft.lost == wider.lost
      and draft.sections.size == wider.sections.size
      and draft.trimmed().size == wider.trimmed().size {
    return
  }

  fitted = @for_sales(draft, edit counter)
  if found.loses_more_than(fitted.lost_sales, fitted.lost) { found = fitted }
}

fn Draft.trimmed(self) -> List<Combined> {
  @sections.filter_map(section => {
    if section is :combined(combined) and not combined.removed.is_zero() { combined } else { none }
  })
}

// Withdraws one extra after another, and puts each draft in `found` if it loses less.
fn Fitter.try_withdrawing(self, take draft: Draft, edit found: Draft, edit counter: Counter) {
  var left = draft.within_order(@sold)
  loop {
    // Stop once too few sales or orders are left to do better, even if all of them were kept.
    gone = @total.checked_sub(counter.count(draft.order)) else panic("narrowing adds no order")
    if not found.loses_more_than(total(@sold) - total(left), gone) { return }

    extra = @most_awkward_extra(draft) else return
    var next = @narrowed(draft, draft.order.rule_out([extra]), edit counter) else return
    next.withdrawn.push(extra)
    @consider(next, draft, edit found, edit counter)
    left.retain(sale => not sale.order.has(extra))
    draft = next
  }
}

// An extra is a choice from a "pick several" group, so a size is never one.
fn Fitter.most_awkward_extra(self, draft: Draft) -> Id? {
  for combined in draft.trimmed() {
    for question in questions.by_influence(@dish, draft.order, combined) {
      if question is [id] and @dish.groups[@dish.choices[id].group].max > 1 { return id }
    }
  }

  none
}

// Turns each "pick up to n" in a trimmed section into picks of one from n parts of its choices.
// Returns none if there's no such group.
fn Fitter.ration(self, take draft: Draft, edit counter: Counter) -> Draft? {
  var order = copy draft.order
  for combined in draft.trimmed() {
    rule = combined.part.rules.first_where(
      rule => rule.trigger is none and 1 < rule.max < rule.among.size
    ) else continue
    plain = layout.share_out(rule, rule.among.size.ceil_div(rule.max))
    order = try order.replace_rule(rule, plain.shares)
    draft.rationed.push(plain)
  }

  if draft.rationed.is_empty() { none } else { @narrowed(draft, order, edit counter) }
}
