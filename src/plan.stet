// Decides how to split a dish into listings: so as to lose the fewest sales, then the fewest
// orders, and then for the tidiest menu. The search is greedy, so it may miss the best plan.
import big { Integer }
import ./combinations { Counter }
import ./dish { Dish }
import ./draft { Draft }
import ./layout { Limit, Limits, Section }
import ./objective { Loss }
import ./partial { Partial }
import ./questions { Answer, Question }
import ./sales { Sale }

// A menu's clutter is 1 for each plain option, and these for each combined option and each listing.
const combination_clutter = 2
const listing_clutter = 6

// How many of a section's most influential questions are tried out.
const shortlist_size = 5

// And how many of the choices that have the most to do with a listing's lost sales. If it has only
// a few choices, there's time to try them all.
const sales_shortlist_size = 4
const few_choices = 12

// How bad some drafts are, or how much a split changes that.
data Cost { loss: Loss, clutter: Int }

fn Cost.plus(self, other: Cost) -> Cost {
  Cost { loss: @loss.plus(other.loss), clutter: @clutter + other.clutter }
}

fn Cost.minus(self, other: Cost) -> Cost {
  Cost { loss: @loss.minus(other.loss), clutter: @clutter - other.clutter }
}

fn Cost.is_below(self, other: Cost) -> Bool {
  if @loss == other.loss { @clutter < other.clutter } else { @loss.is_below(other.loss) }
}

fn cost_of(listing: Draft) -> Cost {
  options = listing.sections.sum(section => match section {
    :plain(plain) => plain.shares.sum(share => share.among.size)
    :combined(combined) => combined.kept * combination_clutter
  })

  Cost { loss: listing.loss, clutter: listing_clutter + listing.order.chosen.size + options }
}

// Following the best gain can go astray when nothing improves until two questions are answered,
// and following influence overlooks cheaper splits. So a dish is planned both ways. Either can
// leave best sellers in a listing that has no room for them, so with sales there's a third way,
// which fills one listing after another.
type Strategy = best_gain | most_influence | best_sellers

data Split { with_any: Draft, with_none: Draft, change: Cost }

// A draft that was in the plan from step `added` until step `replaced`.
data Node { draft: Draft, split: Split?, added: Size, replaced: Size? = none }

data Plan { drafts: List<Draft>, cost: Cost }

fn plan_of(take drafts: List<Draft>) -> Plan {
  var cost = cost_of(drafts[0])
  for each in drafts[1..] { cost = cost.plus(cost_of(each)) }
  Plan { drafts, cost }
}

// The strategies try many of the same splits, and fitting a listing to its sales takes a while. So
// `fitted` remembers the draft for each scope that has sales.
type Planner { dish: read Dish, limits: Limits, fitted: Map<Partial, Draft> = Map() }

// Returns a dish's listings in the menu's order. The dish must have an order.
pub fn drafts(
  dish: Dish,
  whole: Partial,
  sold: [Sale],
  limits: Limits,
  edit counter: Counter,
) -> List<Draft> {
  var planner = Planner { dish, limits }
  var best = planner.without_sales(whole, edit counter)
  if not sold.is_empty() {
    best = planner.with_sales(best, whole, sales.in_menu_order(sold), edit counter)
  }

  keyed = best.drafts.map(each => (counter.simplest(each.scope, 1), each))
  keyed.sorted_by(pair => pair.0).map(pair => pair.1)
}

fn Planner.without_sales(edit self, whole: Partial, edit counter: Counter) -> Plan {
  unsplit = @fit(whole, [], [], edit counter) else panic("the dish has an order")
  by_gain = @grow(unsplit, [], :best_gain, edit counter)
  by_influence = @grow(unsplit, [], :most_influence, edit counter)
  if by_influence.cost.is_below(by_gain.cost) { by_influence } else { by_gain }
}

// `usual` was made without sales. It stays if it loses none, and is otherwise the plan to beat.
fn Planner.with_sales(
  edit self,
  usual: Plan,
  whole: Partial,
  sold: [Sale],
  edit counter: Counter,
) -> Plan {
  unchanged =
    plan_of(usual.drafts.map(each => each.judged_by(giving(each.answers, sold), edit counter)))

  if unchanged.cost.loss.sales == 0 { return unchanged }

  // This has the same splits, but lets the sales decide what each listing keeps.
  refitted = plan_of(usual.drafts.map(each => {
    @fit(each.scope, each.answers, giving(each.answers, sold), edit counter)
      else panic("a listing has an order")
  }))

  unsplit = @fit(whole, [], sold, edit counter) else panic("the dish has an order")
  var plans: List<Plan> = [unchanged, refitted]
  for strategy in Strategy.all { plans.push(@grow(unsplit, sold, strategy, edit counter)) }

  // A tie goes to the first, so that has to be the one that loses the fewest orders.
  plans.sort_with((one, other) => one.cost.is_below(other.cost))
  plans.remove(best_tradeoff(plans.map(each => each.cost), counter.count(whole).to_integer()))
}

// Splits one draft at a time, even if that doesn't pay at once, and then goes back to the best
// step.
fn Planner.grow(
  edit self,
  unsplit: Draft,
  sold: [Sale],
  strategy: Strategy,
  edit counter: Counter,
) -> Plan {
  var nodes: List<Node> = [@node(unsplit, sold, 0, strategy, edit counter)]
  var costs: List<Cost> = [cost_of(unsplit)]
  for step in 1..@limits.max_listings {
    // No plan with this many listings could beat one that loses nothing and is tidier already.
    least_clutter = (step + 1) * listing_clutter
    if costs.any(cost => cost.loss.orders.is_zero() and cost.clutter <= least_clutter) { break }

    at = next_to_split(nodes) else break
    split = nodes[at].split.take() else panic("that node has a split")
    nodes[at].replaced = step
    costs.push(costs[step - 1].plus(split.change))
    nodes.push(@node(split.with_any, sold, step, strategy, edit counter))
    nodes.push(@node(split.with_none, sold, step, strategy, edit counter))
  }

  best = best_tradeoff(costs, counter.count(unsplit.scope).to_integer())
  nodes.retain(node => node.added <= best and not (node.replaced is some(step) and step <= best))
  plan_of(nodes.map(node => node.draft))
}

fn next_to_split(nodes: [Node]) -> Size? {
  var best: (Size, Cost)? = none
  for at, node in nodes {
    split = node.split else continue
    if best is some((_, change)) and not split.change.is_below(change) { continue }
    best = (at, split.change)
  }

  best?.0
}

// Returns the position of the tidiest of the plans that lose the fewest sales, and then the fewest
// of the dish's `orders`. If some have to be lost anyway, a gain isn't worth more clutter unless
// it's over 1% of those lost or those kept.
fn best_tradeoff(costs: [Cost], orders: Integer) -> Size {
  claim result < costs.size and every cost in costs { costs[result].loss.sales <= cost.loss.sales }

  var lowest = copy costs[0]
  for cost in costs {
    if cost.is_below(lowest) { lowest = cost }
  }

  least = lowest.loss.orders
  kept = orders.sub(least)
  yardstick = if kept.compare(least) < 0 { kept } else { least }
  costs.find_min_by(
    cost => (
      cost.loss.sales,
      cost.loss.orders.sub(least).mul_int(100).compare(yardstick) > 0,
      cost.clutter,
    )
  ) else panic("there's a plan")
}

fn Planner.node(
  edit self,
  listing: Draft,
  all_sold: [Sale],
  step: Size,
  strategy: Strategy,
  edit counter: Counter,
) -> Node {
  // The last step's listings won't be split.
  if step + 1 == @limits.max_listings { return Node { draft: listing, split: none, added: step } }

  var best: Split? = none
  sold = giving(listing.answers, all_sold)
  for question in @shortlist(listing, sold, strategy, edit counter) {
    split = @split(listing, sold, question, edit counter) else continue
    if best is some(other) and not split.change.is_below(other.change) { continue }
    best = split
  }

  Node { draft: listing, split: best, added: step }
}

// Returns the questions that are worth trying out, as each takes two new drafts. They come from the
// whole scope, since a split may bring a withdrawn choice back.
fn Planner.shortlist(
  self,
  listing: Draft,
  sold: [Sale],
  strategy: Strategy,
  edit counter: Counter,
) -> List<Question> {
  sections = layout.arrange(@dish, listing.scope, @limits.max_options, edit counter)
  var found = @usual_questions(listing.scope, sections, strategy, edit counter)

  // The questions below are only for saving sales.
  if listing.loss.sales == 0 { return found }

  // Taking a trimmed section apart may need several splits before any pays. A question that saved a
  // few sales at once would beat those, and this strategy is there to see them through.
  is_trimmed = sections.any(section => section is :combined(_) and section.loses_orders())
  if strategy is :most_influence and is_trimmed { return found }

  room = Limit.of(@limits.max_listings - listing.answers.size) else panic("a split adds a listing")
  fillers = sections.flat_map(
    section => questions.by_best_sellers(section, sold, @limits.max_options, room)
  )

  // Likewise, this one has to keep filling listings even where another split would gain more now.
  if strategy is :best_sellers and not fillers.is_empty() { return fillers }

  telling = questions.by_lost_sales(listing.scope, sold, listing.kept(sold, edit counter))
  tried = if telling.size <= few_choices { telling.size } else { sales_shortlist_size }
  for question in fillers + telling[..tried] { found.push_unique(question) }
  found
}

fn Planner.usual_questions(
  self,
  scope: Partial,
  sections: [Section],
  strategy: Strategy,
  edit counter: Counter,
) -> List<Question> {
  var found = List<Question>()
  for section in sections {
    if section is :combined(combined) {
      ranked = questions.by_influence(@dish, scope, combined)

      // This strategy goes by influence alone, so it gives a quicker gain no chance to win.
      if strategy is :most_influence {
        found.extend(ranked.first_items(1))
        continue
      }

      found.extend(ranked.first_items(shortlist_size))
    }

    for question in questions.by_length(section, @limits, edit counter) {
      found.push_unique(question)
    }
  }

  found
}

// Returns none if every order gives the same answer.
fn Planner.split(
  edit self,
  listing: Draft,
  sold: [Sale],
  question: Question,
  edit counter: Counter,
) -> Split? {
  with_any = try @branch(listing, sold, Answer { question, has_any: true }, edit counter)
  with_none = try @branch(listing, sold, Answer { question, has_any: false }, edit counter)
  Split {
    change: cost_of(with_any).plus(cost_of(with_none)).minus(cost_of(listing)),
    with_any,
    with_none,
  }
}

fn Planner.branch(
  edit self,
  listing: Draft,
  sold: [Sale],
  answer: Answer,
  edit counter: Counter,
) -> Draft? {
  scope = try answer.narrow(listing.scope)
  side = sold.filter(sale => answer.is_given_by(sale.order))
  @fit(scope, listing.answers + [answer], side, edit counter)
}

fn Planner.fit(
  edit self,
  scope: Partial,
  answers: [Answer],
  sold: [Sale],
  edit counter: Counter,
) -> Draft? {
  has_sales = not sold.is_empty()
  if has_sales and @fitted.get(scope) is some(known) { return Draft { ..copy known, answers } }

  found = try draft.best(@dish, scope, answers, sold, @limits.max_options, edit counter)
  if has_sales { @fitted[scope] = found }
  found
}

// Returns the sales that give all of these answers.
fn giving(answers: [Answer], sold: [Sale]) -> List<Sale> {
  sold.filter(sale => answers.all(answer => answer.is_given_by(sale.order)))
}
