// Decides how to split a dish into listings: so as to lose the fewest sales, then the fewest
// orders, and then for the tidiest menu. The search is greedy, so it may miss the best plan.
import big { Integer }
import ./combinations { Counter }
import ./dish { Dish }
import ./draft { Draft }
import ./layout { Limit, Limits, Section }
import ./objective { Loss }
import ./partial { Partial }
import ./questions { Answer, Question }
import ./sales { Sale, total }

// A menu's clutter is 1 for each plain option, and these for each combined option and each listing.
const combination_clutter = 2
const listing_clutter = 6

// How many of a section's most influential questions are tried out.
const shortlist_size = 5

// And how many of the choices that have the most to do with a listing's lost sales. If it has only
// a few choices, there's time to try them all.
const sales_shortlist_size = 4
const few_choices = 12

// How bad some drafts are, or how much a split changes that.
data Cost { loss: Loss, clutter: Int }

fn Cost.plus(self, other: Cost) -> Cost {
  Cost { loss: @loss.plus(other.loss), clutter: @clutter + other.clutter }
}

fn Cost.minus(self, other: Cost) -> Cost {
  Cost { loss: @loss.minus(other.loss), clutter: @clutter - other.clutter }
}

fn Cost.is_below(self, other: Cost) -> Bool {
  if @loss == other.loss { @clutter < other.clutter } else { @loss.is_below(other.loss) }
}

fn cost_of(listing: Draft) -> Cost {
  options = listing.sections.sum(section => match section {
    :plain(plain) => plain.shares.sum(share => share.among.size)
    :combined(combined) => combined.kept * combination_clutter
  })

  Cost { loss: listing.loss, clutter: listing_clutter + listing.order.chosen.size + options }
}

// Following the best gain can go astray when nothing improves until two questions are answered,
// and following influence overlooks cheaper splits. So a dish is planned both ways. Either can
// leave best sellers in a listing that has no room for them, so with sales there's a third way,
// which fills one listing after another.
type Strategy = best_gain | most_influence | best_sellers

data Split { with_any: Draft, with_none: Draft, change: Cost }

// A draft that was in the plan from step `added` until step `replaced`.
data Node { draft: Draft, split: Split?, added: Size, replaced: Size? = none }

data Plan { drafts: List<Draft>, cost: Cost }

fn plan_of(drafts: [Draft]) -> Plan {
  var cost = cost_of(drafts[0])
  for each in drafts[1..] { cost = cost.plus(cost_of(each)) }
  Plan { drafts, cost }
}

// The strategies try many of the same splits, and fitting a listing to its sales takes a while. So
// `fitted` remembers the draft for each scope that has sales.
type Planner { dish: read Dish, limits: Limits, sold: [Sale], fitted: Map<Partial, Draft> = Map() }

// Returns a dish's listings in the menu's order. The dish must have an order.
pub fn drafts(
  dish: Dish,
  whole: Partial,
  sold: [Sale],
  limits: Limits,
  edit counter: Counter,
) -> List<Draft> {
  var planner = Planner { dish, limits, sold: [] }
  unsplit = planner.fit(whole, [], [], edit counter) else panic("the dish has an order")
  by_gain = planner.grow(unsplit, :best_gain, edit counter)
  by_influence = planner.grow(unsplit, :most_influence, edit counter)
  usual = if by_influence.cost.is_below(by_gain.cost) { by_influence } else { by_gain }

  var with_sales = Planner { dish, limits, sold: sales.in_menu_order(sold) }
  best = with_sales.improve(usual, whole, edit counter)

  keyed = best.drafts.map(each => (counter.simplest(each.scope, 1), each))
  keyed.sorted_by(pair => pair.0).map(pair => pair.1)
}

// `usual` was made without sales. It stays if it loses none, and is otherwise the plan to beat.
fn Planner.improve(edit self, take usual: Plan, whole: Partial, edit counter: Counter) -> Plan {
  if @sold.is_empty() { return usual }

  for listing in usual.drafts {
    sold = @sales_in(listing.answers)
    usual.cost.loss.sales += total(sold) - total(listing.kept(sold, edit counter))
  }

  if usual.cost.loss.sales == 0 { return usual }

  refitted = plan_of(usual.drafts.map(each => {
    @fit(each.scope, each.answers, @sales_in(each.answers), edit counter)
      else panic("a listing has an order")
  }))

  unsplit = @fit(whole, [], @sold, edit counter) else panic("the dish has an order")
  var plans: List<Plan> = [usual, refitted]
  for strategy in Strategy.all { plans.push(@grow(unsplit, strategy, edit counter)) }
  plans.sort_with((one, other) => one.cost.is_below(other.cost))
  plans.remove(best_step(plans.map(each => each.cost), counter.count(whole).to_integer()))
}

// Splits one draft at a time, even if that doesn't pay at once, and then goes back to the best
// step.
fn Planner.grow(edit self, unsplit: Draft, strategy: Strategy, edit counter: Counter) -> Plan {
  var nodes: List<Node> = [@node(unsplit, 0, strategy, edit counter)]
  var costs: List<Cost> = [cost_of(unsplit)]
  for step in 1..@limits.max_listings {
    least_clutter = (step + 1) * listing_clutter
    if costs.any(cost => cost.loss.orders.is_zero() and cost.clutter <= least_clutter) { break }

    at = next_to_split(nodes) else break
    split = nodes[at].split.take() else panic("that node has a split")
    nodes[at].replaced = step
    costs.push(costs[step - 1].plus(split.change))
    nodes.push(@node(split.with_any, step, strategy, edit counter))
    nodes.push(@node(split.with_none, step, strategy, edit counter))
  }

  best = best_step(costs, counter.count(unsplit.scope).to_integer())
  nodes.retain(node => node.added <= best and not (node.replaced is some(step) and step <= best))
  plan_of(nodes.map(node => node.draft))
}

fn next_to_split(nodes: [Node]) -> Size? {
  var best: (Size, Cost)? = none
  for at, node in nodes {
    split = node.split else continue
    if best is some((_, change)) and not split.change.is_below(change) { continue }
    best = (at, split.change)
  }

  best?.0
}

// Returns the tidiest step of those that lose the fewest sales, and then the fewest of the dish's
// `orders`. If some have to be lost anyway, a gain isn't worth more clutter unless it's over 1% of
// those lost or those kept.
fn best_step(costs: [Cost], orders: Integer) -> Size {
  claim result < costs.size and every cost in costs { costs[result].loss.sales <= cost.loss.sales }

  var lowest = copy costs[0]
  for cost in costs {
    if cost.is_below(lowest) { lowest = cost }
  }

  least = lowest.loss.orders
  kept = orders.sub(least)
  yardstick = if kept.compare(least) < 0 { kept } else { least }
  costs.find_min_by(
    cost => (
      cost.loss.sales,
      cost.loss.orders.sub(least).mul_int(100).compare(yardstick) > 0,
      cost.clutter,
    )
  ) else panic("there's a first step")
}

fn Planner.node(
  edit self,
  listing: Draft,
  step: Size,
  strategy: Strategy,
  edit counter: Counter,
) -> Node {
  // The last step's listings won't be split.
  if step + 1 == @limits.max_listings { return Node { draft: listing, split: none, added: step } }

  var best: Split? = none
  sold = @sales_in(listing.answers)
  for question in @shortlist(listing, sold, strategy, edit counter) {
    split = @split(listing, sold, question, edit counter) else continue
    if best is some(other) and not split.change.is_below(other.change) { continue }
    best = split
  }

  Node { draft: listing, split: best, added: step }
}

// The questions come from the whole scope, since a split may bring a withdrawn choice back.
fn Planner.shortlist(
  self,
  listing: Draft,
  sold: [Sale],
  strategy: Strategy,
  edit counter: Counter,
) -> List<Question> {
  sections = layout.arrange(@dish, listing.scope, @limits.max_options, edit counter)
  var found = @usual_questions(listing.scope, sections, strategy, edit counter)
  is_tangled = sections.any(section => section is :combined(_) and section.loses_orders())
  if listing.loss.sales == 0 or (strategy is :most_influence and is_tangled) { return found }

  room = Limit.of(@limits.max_listings - listing.answers.size) else panic("a split adds a listing")
  fillers = sections.flat_map(
    section => questions.by_best_sellers(section, sold, @limits.max_options, room)
  )
  if strategy is :best_sellers and not fillers.is_empty() { return fillers }

  telling = questions.by_lost_sales(listing.scope, sold, listing.kept(sold, edit counter))
  tried = if telling.size <= few_choices { telling.size } else { sales_shortlist_size }
  for question in fillers + telling[..tried] { found.push_unique(question) }
  found
}

fn Planner.usual_questions(
  self,
  scope: Partial,
  sections: [Section],
  strategy: Strategy,
  edit counter: Counter,
) -> List<Question> {
  var found = List<Question>()
  for section in sections {
    if section is :combined(combined) {
      ranked = questions.by_influence(@dish, scope, combined)
      found.extend(ranked.first_items(if strategy is :most_influence { 1 } else { shortlist_size }))
      if strategy is :most_influence { continue }
    }

    for question in questions.by_length(section, @limits, edit counter) {
      found.push_unique(question)
    }
  }

  found
}

// Returns none if every order gives the same answer.
fn Planner.split(
  edit self,
  listing: Draft,
  sold: [Sale],
  question: Question,
  edit counter: Counter,
) -> Split? {
  with_any = try @branch(listing, sold, Answer { question, has_any: true }, edit counter)
  with_none = try @branch(listing, sold, Answer { question, has_any: false }, edit counter)
  Split {
    change: cost_of(with_any).plus(cost_of(with_none)).minus(cost_of(listing)),
    with_any,
    with_none,
  }
}

fn Planner.branch(
  edit self,
  listing: Draft,
  sold: [Sale],
  answer: Answer,
  edit counter: Counter,
) -> Draft? {
  scope = try answer.narrow(listing.scope)
  side = sold.filter(sale => answer.is_given_by(sale.order))
  @fit(scope, listing.answers + [answer], side, edit counter)
}

fn Planner.fit(
  edit self,
  scope: Partial,
  answers: [Answer],
  sold: [Sale],
  edit counter: Counter,
) -> Draft? {
  if @fitted.get(scope) is some(known) { return Draft { ..copy known, answers } }

  found = try draft.best(@dish, scope, answers, sold, @limits.max_options, edit counter)
  if not sold.is_empty() { @fitted[scope] = found }
  found
}

fn Planner.sales_in(self, answers: [Answer]) -> List<Sale> {
  @sold.filter(sale => answers.all(answer => answer.is_given_by(sale.order)))
}
