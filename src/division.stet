// Divides a long "pick several" group into shares, so as to keep the most sales.
//
// It climbs by small changes for as long as they help, and then shakes up the best division so far
// and climbs again. Its random numbers have a fixed seed and its effort is counted in steps, so it
// always gives the same answer.
import random
import ./dish { Id, Rule, between }
import ./layout { Limit, Plain }
import ./sales { Sale, total }

// A sample of this many orders is explored, and then the last climb goes by them all.
const sample_size = 4000

// A step is about one look at one sale.
const steps_to_explore = 5_000_000
const steps_to_shake = 1_000_000
const steps_to_finish = 40_000_000

// The search ends early once this many shake-ups in a row have failed.
const patience = 100

// Share 0 has the options that are dropped, so its maximum is 0 and it may be any size.
const dropped = 0

data Share { size: Int, min: Int, max: Int }

// `homes` has the share that each option is in.
data Division { homes: List<Size>, shares: List<Share> }

// What settles a tie between divisions that lose as many sales. Most small changes save no sale by
// themselves, so a climb first goes by how near the lost ones are to fitting.
type Goal = near_misses | most_orders

// Stands in for objective.stet's Loss, whose exact count of orders is too slow to work out for
// every change that's tried. Ranks are compared field by field, and lower is better.
data Rank {
  lost_sales: Int,
  tie_break: F64,  // the misses, or minus the rough number of orders kept, as the goal says
  lateness: Int,   // so that the menu's order settles what's left
}

Rank is Ordered

// Moves some of one share's minimum and maximum to another.
data Shift { source: Size, target: Size, min: Int, max: Int }

type Search {
  limit: Limit,
  most: Size,  // the highest maximum that a share may have
  division: Division,
  counts: List<Int>,         // for each sale
  buyers: List<List<Size>>,  // for each option, the sales that have it
  picks: List<List<Int>>,    // for each share, how many of its options each sale has
  misses: List<Int>,         // for each sale, how many picks it has too many or too few
  lost: Int = 0,
  all_misses: Int = 0,
  lateness: Int = 0,  // grows as the menu's last options get into the first shares
  steps_left: Int = 0,
}

// Looks for a better division than `start`, with no share over `limit` options or `most` picks.
pub fn improve(start: Plain, sold: [Sale], limit: Limit, most: Size) -> Plain {
  rule = start.rule
  orders = sales.merged(sold, rule.among)
  first = division_of(start, limit)
  var search = Search(rule.among, sampled(orders), first, limit, most)
  explored = search.explore(sales.ranked(rule.among, orders).map(id => position(id, rule.among)))

  search = Search(rule.among, orders, explored, limit, most)
  search.steps_left = steps_to_finish
  search.climb(:most_orders)
  Plain { rule, shares: rules_of(search.division, rule.among) }
}

fn position(id: Id, among: [Id]) -> Size { among.partition_point(other => other < id) }

// Takes sales at even intervals, so an order's chance goes by its count.
fn sampled(orders: [Sale]) -> List<Sale> {
  if orders.size <= sample_size { return orders }

  interval = total(orders) / sample_size
  var found = List<Sale>(), passed = 0
  for sale in orders {
    count = (passed + sale.count) / interval - passed / interval
    if count > 0 { found.push(Sale { order: sale.order, count }) }
    passed += sale.count
  }

  found
}

fn division_of(plain: Plain, limit: Limit) -> Division {
  rule = plain.rule
  var homes = List<Size>.filled(rule.among.size, dropped)
  var shares: List<Share> = [Share { size: plain.dropped().size, min: 0, max: 0 }]
  for share in plain.shares {
    for id in share.among { homes[position(id, rule.among)] = shares.size }
    shares.push(Share { size: share.among.size, min: share.min, max: share.max })
  }

  // With more shares than this, some two would fit in one, which would lose no more.
  useful = min(rule.max, 2 * rule.among.size / (limit + 1))
  while shares.size <= useful { shares.push(Share { size: 0, min: 0, max: 0 }) }

  // If any number may be picked, there's no maximum to share out.
  if rule.max == rule.among.size {
    for edit share in shares[1..] { share.max = rule.max }
  }

  Division { homes, shares }
}

fn rules_of(division: Division, among: [Id]) -> List<Rule> {
  var rules = List<Rule>()
  for at, share in division.shares {
    if share.size == 0 or share.max == 0 { continue }
    members = among.filter(id => division.homes[position(id, among)] == at)
    rules.push(between(members, share.min, min(share.max, share.size)))
  }

  rules.sorted_by(rule => rule.among[0])
}

fn Search.new(among: [Id], orders: [Sale], start: Division, limit: Limit, most: Size) -> Search {
  var buyers = List.filled(among.size, List<Size>())
  for at, sale in orders {
    for id in sale.order { buyers[position(id, among)].push(at) }
  }

  // It begins with every option dropped.
  var shares = List.filled(start.shares.size, Share { size: 0, min: 0, max: 0 })
  shares[dropped].size = among.size
  var picks = List.filled(shares.size, List.filled(orders.size, 0))
  picks[dropped] = orders.map(sale => Int(sale.order.size))
  var search = Search {
    limit,
    most,
    division: Division { homes: List<Size>.filled(among.size, dropped), shares },
    counts: orders.map(sale => sale.count),
    buyers,
    misses: picks[dropped],
    picks,
    lost: orders.sum(sale => if sale.order.is_empty() { 0 } else { sale.count }),
    all_misses: orders.sum(sale => sale.count * sale.order.size),
  }

  search.go_to(start)
  search
}

// `popular` has the options, with the best sellers first.
fn Search.explore(edit self, popular: [Size]) -> Division {
  @steps_left = steps_to_explore
  var best = Best { rank: @rank(:most_orders), division: @division }

  // The best sellers take the places of the menu's first options.
  for at, option in popular { @move(option, best.division.homes[at]) }
  _ = @try_from_here(edit best)

  // A share's new maximum seldom pays until the options have followed it.
  var is_improving = true
  while is_improving {
    is_improving = false
    for shift in @shifts() {
      if @steps_left <= 0 { break }
      @go_to(best.division)
      if @apply(shift) and @try_from_here(edit best) { is_improving = true }
    }
  }

  @steps_left = min(@steps_left, steps_to_shake)
  var rng = random.new(1), failures = 0
  while failures < patience and @steps_left > 0 {
    @go_to(best.division)
    @shake(edit rng)
    failures = if @try_from_here(edit best) { 0 } else { failures + 1 }
  }

  best.division
}

data Best { division: Division, rank: Rank }

// Returns true if it climbs to a better division than `best`, which that then replaces.
fn Search.try_from_here(edit self, edit best: Best) -> Bool {
  @climb(:near_misses)
  if @lost > best.rank.lost_sales { return false }

  @climb(:most_orders)
  rank = @rank(:most_orders)
  if not (rank < best.rank) { return false }
  best = Best { division: @division, rank }
  true
}

fn Search.shake(edit self, edit rng: random.Rng) {
  options = @division.homes.size
  shifts = @shifts()
  for _ in 0..rng.between(1, options) {
    option = rng.below(options)
    home = @division.homes[option]
    share = rng.below(@division.shares.size)
    if @can_move(option, share) {
      @move(option, share)
    } else {
      other = rng.below(options)
      @move(option, @division.homes[other])
      @move(other, home)
    }

    if rng.chance(0.5) and rng.choice(shifts) is some(shift) { _ = @apply(shift) }
  }
}

fn Search.climb(edit self, goal: Goal) {
  var rank = @rank(goal)
  while @steps_left > 0 {
    before = rank
    @try_moves(goal, edit rank)
    @try_swaps(goal, edit rank)
    @try_shifts(goal, edit rank)
    if rank == before { return }
  }
}

// Returns true if the division now beats `rank`, which then becomes its rank.
fn Search.has_risen(edit self, goal: Goal, edit rank: Rank) -> Bool {
  if @lost > rank.lost_sales { return false }

  now = @rank(goal)
  if not (now < rank) { return false }
  rank = now
  true
}

fn Search.try_moves(edit self, goal: Goal, edit rank: Rank) {
  for option in 0..@division.homes.size {
    for share in 0..@division.shares.size {
      if @steps_left <= 0 or not @can_move(option, share) { continue }
      _ = @try_move(option, share, goal, edit rank)
    }
  }
}

fn Search.try_swaps(edit self, goal: Goal, edit rank: Rank) {
  for option in 0..@division.homes.size {
    for share in 0..@division.shares.size {
      home = @division.homes[option]
      if @steps_left <= 0 or share <= home { continue }
      @move(option, share)
      if not @try_replacing(option, home, goal, edit rank) { @move(option, home) }
    }
  }
}

// `option` has left `home`. Returns true if it helps to send one of its new neighbors there.
fn Search.try_replacing(edit self, option: Size, home: Size, goal: Goal, edit rank: Rank) -> Bool {
  share = @division.homes[option]
  @steps_left -= @division.homes.size
  for other in 0..@division.homes.size {
    if other == option or @division.homes[other] != share { continue }
    if @try_move(other, home, goal, edit rank) { return true }
  }

  false
}

// Makes the move only if it helps, and returns whether it did.
fn Search.try_move(edit self, option: Size, to: Size, goal: Goal, edit rank: Rank) -> Bool {
  @steps_left -= 5 + @buyers[option].size
  if @lost_after(option, to) > rank.lost_sales { return false }

  home = @division.homes[option]
  @move(option, to)
  if @has_risen(goal, edit rank) { return true }
  @move(option, home)
  false
}

fn Search.lost_after(self, option: Size, to: Size) -> Int {
  home = @division.homes[option]
  source = @division.shares[home]
  target = @division.shares[to]
  left = @picks[home]
  joined = @picks[to]
  var lost = @lost
  for sale in @buyers[option] {
    before = @misses[sale]
    after = before + source.on_removing(left[sale]) - target.on_removing(joined[sale] + 1)
    lost += (Int(after > 0) - Int(before > 0)) * @counts[sale]
  }

  lost
}

fn Search.try_shifts(edit self, goal: Goal, edit rank: Rank) {
  for shift in @shifts() {
    if @steps_left > 0 and @apply(shift) and not @has_risen(goal, edit rank) {
      _ = @apply(Shift { ..shift, source: shift.target, target: shift.source })
    }
  }
}

fn Search.shifts(self) -> List<Shift> {
  var found = List<Shift>()
  for source in 1..@division.shares.size {
    for target in 1..@division.shares.size {
      if source == target { continue }
      for (least, most) in [(0, 1), (1, 0), (1, 1)] {
        found.push(Shift { source, target, min: least, max: most })
      }
    }
  }

  found
}

// Returns false, and changes nothing, if the shift would leave a share that can't be filled.
fn Search.apply(edit self, shift: Shift) -> Bool {
  source = @division.shares[shift.source]
  target = @division.shares[shift.target]
  less = Share { ..source, min: source.min - shift.min, max: source.max - shift.max }
  more = Share { ..target, min: target.min + shift.min, max: target.max + shift.max }
  @steps_left -= 1
  if not [less, more].all(
    share => 0 <= share.min <= min(share.size, share.max) and share.max <= @most
  ) {
    return false
  }

  @set_bounds(shift.source, less)
  @set_bounds(shift.target, more)
  true
}

fn Search.can_move(self, option: Size, to: Size) -> Bool {
  home = @division.homes[option]
  shares = @division.shares
  to != home
    and shares[home].size > shares[home].min
    and (to == dropped or shares[to].size < @limit)
}

fn Search.rank(edit self, goal: Goal) -> Rank {
  if goal is :near_misses {
    return Rank { lost_sales: @lost, tie_break: F64(@all_misses), lateness: 0 }
  }

  var orders = 1.0
  for share in @division.shares {
    orders *= share.rough_orders()
    @steps_left -= 1 + min(share.max, share.size)
  }

  Rank { lost_sales: @lost, tie_break: -orders, lateness: @lateness }
}

fn Share.rough_orders(self) -> F64 {
  var orders = if @min == 0 { 1.0 } else { 0.0 }, ways = 1.0
  for picked in 1..min(@max, @size) + 1 {
    ways = ways * F64(@size - picked + 1) / F64(picked)
    if picked >= @min { orders += ways }
  }

  orders
}

fn Share.misses(self, picks: Int) -> Int { max(picks - @max, 0) + max(@min - picks, 0) }

// Returns how a sale's misses change if it loses one of its `picks` from this share.
fn Share.on_removing(self, picks: Int) -> Int { Int(picks <= @min) - Int(picks > @max) }

fn Search.go_to(edit self, division: Division) {
  for option, home in division.homes { @move(option, home) }
  for at, share in division.shares { @set_bounds(at, share) }
}

fn Search.move(edit self, option: Size, to: Size) {
  home = @division.homes[option]
  if home == to { return }

  source = @division.shares[home]
  target = @division.shares[to]
  for at in 0..@buyers[option].size {
    sale = @buyers[option][at]
    left = @picks[home][sale]
    joined = @picks[to][sale]
    @picks[home][sale] = left - 1
    @picks[to][sale] = joined + 1
    @add_misses(sale, source.on_removing(left) - target.on_removing(joined + 1))
  }

  @division.homes[option] = to
  @division.shares[home].size -= 1
  @division.shares[to].size += 1
  @lateness += option * (@precedence(to) - @precedence(home))
  @steps_left -= 5 + @buyers[option].size
}

fn Search.precedence(self, share: Size) -> Int {
  if share == dropped { 0 } else { @division.shares.size - share }
}

fn Search.set_bounds(edit self, at: Size, bounds: Share) {
  before = @division.shares[at]
  if before.min == bounds.min and before.max == bounds.max { return }

  for sale in 0..@counts.size {
    picks = @picks[at][sale]
    @add_misses(sale, bounds.misses(picks) - before.misses(picks))
  }

  @division.shares[at] = Share { ..bounds, size: before.size }
  @steps_left -= @counts.size
}

inline fn Search.add_misses(edit self, sale: Size, change: Int) {
  before = @misses[sale]
  @misses[sale] = before + change
  @all_misses += change * @counts[sale]
  @lost += (Int(before + change > 0) - Int(before > 0)) * @counts[sale]
}
