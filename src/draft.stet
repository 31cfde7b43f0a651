// Finds the way of fitting one listing to the option limit that keeps the most sales, and then
// the most orders.
//
// Cutting a section down to a few combinations always fits, but one awkward extra can tie a whole
// group together, and then that loses nearly everything. So this also tries withdrawing such
// extras, and rationing the group as several independent picks of one.
import ./best_sellers
import ./combinations { Counter }
import ./dish { Dish, Id, between }
import ./division
import ./layout { Combined, Limit, Plain, Section }
import ./objective { Loss, Stakes }
import ./partial { Partial }
import ./questions { Answer }
import ./sales { Sale, total }

pub data Draft {
  scope: Partial,         // the listing stands for the old orders that finish this
  answers: List<Answer>,  // the splits that led to that scope
  rationed: List<Plain>,  // groups whose maximum was shared out
  withdrawn: List<Id>,    // choices that the listing does without
  order: Partial,         // the scope, after those two changes
  sections: List<Section>,
  loss: Loss,
}

// Returns the choices that its dish was split on, on the way to this listing.
pub fn Draft.asked(self) -> List<Id> { @answers.flat_map(answer => answer.question) }

// Returns those of its scope's sales that the listing keeps.
pub fn Draft.kept(self, sold: [Sale], edit counter: Counter) -> List<Sale> {
  best_sellers.kept_by(@sections, @within_order(sold), edit counter)
}

// Takes a draft that was made without sales, and counts those of its scope that it would lose.
pub fn Draft.judged_by(take self, sold: [Sale], edit counter: Counter) -> Draft {
  @loss.sales = total(sold) - total(@kept(sold, edit counter))
  self
}

fn Draft.within_order(self, sold: [Sale]) -> List<Sale> {
  sold.filter(sale => {
    not sale.order.any(id => @withdrawn.has(id))
      and @rationed.all(plain => plain.allows(sale.order))
  })
}

// `sold` has the sales that finish `scope`. Returns none if no order does.
pub fn best(
  dish: Dish,
  scope: Partial,
  answers: [Answer],
  sold: [Sale],
  limit: Limit,
  edit counter: Counter,
) -> Draft? {
  count = counter.count(scope)
  if count.is_zero() { return none }

  fitter = Fitter { dish, limit, stakes: Stakes { sales: total(sold), orders: count }, sold }
  sections = layout.arrange(dish, scope, limit, edit counter)
  loss = fitter.loss_of_orders(sections)
  start = Draft { scope, answers, rationed: [], withdrawn: [], order: scope, sections, loss }

  var found = fitter.for_sales(start, edit counter)
  fitter.try_withdrawing(start, edit found, edit counter)
  for rationed in fitter.rationings(start, edit counter) {
    fitter.consider(rationed, start, edit found, edit counter)
    fitter.try_withdrawing(rationed, edit found, edit counter)
  }

  found
}

type Fitter { dish: read Dish, limit: Limit, stakes: Stakes, sold: [Sale] }

// Going through the sales takes a while, so a draft counts none as lost until `for_sales` has.
fn Fitter.loss_of_orders(self, sections: [Section]) -> Loss {
  @stakes.loss(@stakes.sales, layout.order_count(sections))
}

// Returns none if no order is left.
fn Fitter.narrowed(self, take draft: Draft, order: Partial?, edit counter: Counter) -> Draft? {
  draft.order = try order
  if counter.count(draft.order).is_zero() { return none }
  draft.sections = layout.arrange(@dish, draft.order, @limit, edit counter)
  draft.loss = @loss_of_orders(draft.sections)
  draft
}

fn Fitter.for_sales(self, take draft: Draft, edit counter: Counter) -> Draft {
  if @sold.is_empty() { return draft }

  cut = best_sellers.keep(draft.sections, draft.within_order(@sold), @stakes, @limit, edit counter)
  draft.loss = cut.loss
  draft.sections = cut.sections
  draft
}

// Puts `draft`, which narrows `wider`, in `found` if it loses less.
fn Fitter.consider(self, draft: Draft, wider: Draft, edit found: Draft, edit counter: Counter) {
  if not draft.has_come_apart_from(wider) { return }

  fitted = @for_sales(draft, edit counter)
  if fitted.loss.is_below(found.loss) { found = fitted }
}

// Narrowing a draft only helps if a section comes apart.
fn Draft.has_come_apart_from(self, wider: Draft) -> Bool {
  @loss.orders != wider.loss.orders
    or @sections.size != wider.sections.size
    or @trimmed().size != wider.trimmed().size
}

fn Draft.trimmed(self) -> List<Combined> {
  @sections.filter_map(section => {
    if section is :combined(combined) and not combined.removed.is_zero() { combined } else { none }
  })
}

type Victim = most_awkward | worst_seller

fn Fitter.try_withdrawing(self, draft: Draft, edit found: Draft, edit counter: Counter) {
  @withdraw_in_turn(draft, :most_awkward, edit found, edit counter)
  if found.loss.sales > 0 {
    @withdraw_in_turn(draft, :worst_seller, edit found, edit counter)
  }
}

// Withdraws one extra after another, and puts each draft in `found` if it loses less.
fn Fitter.withdraw_in_turn(
  self,
  take draft: Draft,
  victim: Victim,
  edit found: Draft,
  edit counter: Counter,
) {
  var left = draft.within_order(@sold)
  loop {
    // Stop once too few sales or orders are left to do better, even if all of them were kept.
    at_best = @stakes.loss(total(left), counter.count(draft.order))
    if not at_best.is_below(found.loss) { return }

    extra = (match victim {
      :most_awkward => @most_awkward_extra(draft)
      :worst_seller => @worst_selling_extra(draft, left)
    }) else return

    var next = @narrowed(draft, draft.order.rule_out([extra]), edit counter) else return
    next.withdrawn.push(extra)
    @consider(next, draft, edit found, edit counter)
    left.retain(sale => not sale.order.has(extra))
    draft = next
  }
}

// An extra is a choice from a "pick several" group, so a size is never one.
fn Fitter.is_extra(self, id: Id) -> Bool { @dish.groups[@dish.choices[id].group].max > 1 }

fn Fitter.most_awkward_extra(self, draft: Draft) -> Id? {
  for combined in draft.trimmed() {
    for question in questions.by_influence(@dish, draft.order, combined) {
      if question is [id] and @is_extra(id) { return id }
    }
  }

  none
}

// Of the extras that are awkward at all, returns the one with the fewest sales for its influence.
fn Fitter.worst_selling_extra(self, draft: Draft, sold: [Sale]) -> Id? {
  if draft.trimmed().is_empty() { return none }

  counts = sales.per_choice(sold)
  var extras = List<(F64, Id)>()
  for combined in draft.trimmed() {
    for question, influence in questions.influence_in(@dish, draft.order, combined) {
      if question is [id] and @is_extra(id) and influence > 1 {
        extras.push((F64(counts.get(id) else 0) / F64(influence - 1), id))
      }
    }
  }

  extras.min_by(extra => extra.0)?.1
}

type Sharing = in_menu_order | even_by_sales | uneven_by_sales

fn Fitter.rationings(self, draft: Draft, edit counter: Counter) -> List<Draft> {
  usual = @ration(draft, :in_menu_order, edit counter) else return []
  var found: List<Draft> = [usual]
  if @sold.is_empty() or not usual.has_come_apart_from(draft) { return found }

  for sharing in [Sharing.even_by_sales, Sharing.uneven_by_sales] {
    found.push(@ration(draft, sharing, edit counter) else continue)
  }

  found
}

// Turns each "pick up to n" in a trimmed section into picks of one from n shares of its choices.
// Returns none if there's no such group.
fn Fitter.ration(self, take draft: Draft, sharing: Sharing, edit counter: Counter) -> Draft? {
  var order = copy draft.order
  for combined in draft.trimmed() {
    rule = combined.part.rules.first_where(
      rule => rule.trigger is none and 1 < rule.max < rule.among.size
    ) else continue
    even_size = rule.among.size.ceil_div(rule.max)
    usual = layout.share_out(rule, even_size)
    most = usual.shares[0].max
    plain = match sharing {
      :in_menu_order => usual
      :even_by_sales => division.improve(usual, @sold, even_size, most)
      :uneven_by_sales => division.improve(usual, @sold, max(even_size, @limit), most)
    }

    without_dropped = between(plain.dropped(), 0, 0)
    order = try order.replace_rule(rule, plain.shares + [without_dropped])
    draft.rationed.push(plain)
  }

  if draft.rationed.is_empty() { none } else { @narrowed(draft, order, edit counter) }
}
