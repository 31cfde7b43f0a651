// The report of the orders that customers can no longer place. Those may be far too many to print,
// so it says what they have in common.
import big { Nat }
import ./combinations { Counter, nat }
import ./dish { Dish, Id, between }
import ./draft { Draft }
import ./flat { Group }
import ./layout { Combined, Plain }
import ./naming
import ./partial { picks }
import ./questions { Answer }
import ./takings { SalesReport }

// Describes the orders that have…
pub type Removal =
  | choice(Id)                            // this choice
  | too_many(among: List<Id>, max: Size)  // more than `max` of these
  | too_few(among: List<Id>, min: Size)   // fewer than `min` of these
  | combinations(Unoffered)               // a combination that's no longer offered

// `listed` has the simplest of the `count` removed combinations of `among`, and `group` offers the
// others. If the group's title is too wide, the report has to spell out `among`.
pub data Unoffered {
  group: Group,
  among: List<Id>,
  count: Nat,
  listed: List<List<Id>>,
  has_wide_title: Bool,
}

// What a line of the report says about an order.
pub spec fn describes(removal: Removal, order: [Id]) -> Bool {
  match removal {
    :choice(id) => order.has(id)
    :too_many(among, most) => picks(order, among) > most
    :too_few(among, least) => picks(order, among) < least
    :combinations(unoffered) => is_removed(order, unoffered)
  }
}

// A list that was cut short ends with "all the others that this group doesn't offer".
pub spec fn is_removed(order: [Id], unoffered: Unoffered) -> Bool {
  has_one_of(order, unoffered.among, unoffered.listed)
    or (unoffered.listed.size < unoffered.count.value()
      and not is_offered(order, unoffered.among, unoffered.group))
}

pub spec fn is_offered(order: [Id], among: [Id], group: Group) -> Bool {
  (any option in group.options { has_just(order, among, option.choices) })
    or (group.min == 0 and has_just(order, among, []))
}

pub spec fn has_one_of(order: [Id], among: [Id], combinations: [List<Id>]) -> Bool {
  any ids in combinations { has_just(order, among, ids) }
}

pub spec fn has_just(order: [Id], among: [Id], ids: [Id]) -> Bool {
  every id in among { order.has(id) == ids.has(id) }
}

// A listing stands for the old orders that give its `answers`, less those that a removal describes.
pub data ListingReport { heading: Text, answers: List<Answer>, lost: Nat, removals: List<Removal> }

pub data DishReport {
  dish: Dish,
  old_count: Nat,
  listings: List<ListingReport>,
  discontinued: List<Id>,  // choices that could be ordered before, but are in no listing
  unreachable: List<Id>,   // choices that the old menu's own rules kept from being ordered
}

pub spec fn stands_for(answers: [Answer], order: [Id]) -> Bool {
  every answer in answers { questions.gives(order, answer) }
}

// The report says that this order can no longer be placed. It's silent about a listing that counts
// no losses.
pub spec fn is_reported(report: DishReport, order: [Id]) -> Bool {
  any listing in report.listings {
    listing.lost.value() > 0
      and stands_for(listing.answers, order)
      and any removal in listing.removals { describes(removal, order) }
  }
}

// `groups` are those of the listing that was built from the draft.
pub fn removals(
  dish: Dish,
  draft: Draft,
  groups: [Group],
  max_reported: Size,
  edit counter: Counter,
) -> List<Removal> {
  if draft.lost.is_zero() { return [] }

  var found = draft.withdrawn.sorted().map(id => Removal.choice(id))
  for plain in draft.rationed { found += plain_removals(plain) }
  for section in draft.sections {
    match section {
      :plain(plain) => found += plain_removals(plain)
      :combined(combined) => if not combined.removed.is_zero() {
        among = section.choices()
        group = groups.first_where(group => among.has(group.options[0].choices[0]))
          else panic("a trimmed section keeps an option")
        listed = list_removed(combined, max_reported, edit counter)
        found.push(:combinations(Unoffered {
          group,
          among,
          count: combined.removed,
          listed,
          has_wide_title: has_wide_title(dish, draft, among, edit counter),
        }))
      }
    }
  }

  found
}

// Returns whether the title of `among` takes in a choice that an order may have beside any of its
// combinations. The heading accounts for those that the whole scope has.
fn has_wide_title(dish: Dish, draft: Draft, among: [Id], edit counter: Counter) -> Bool {
  naming.under_title(dish, among).any(id => {
    not among.has(id)
      and not draft.scope.chosen.has(id)
      and not counter.count_following(draft.order, [between([id], 1, 1)]).is_zero()
  })
}

fn plain_removals(plain: Plain) -> List<Removal> {
  rule = plain.rule
  var found = plain.dropped().map(id => Removal.choice(id))
  for share in plain.shares {
    if share.max < min(rule.max, share.among.size) { found.push(:too_many(share.among, share.max)) }
    elsewhere = rule.among.size - share.among.size

    // A lone share has the whole minimum, which only an order with a dropped choice can miss.
    if plain.shares.size > 1 and share.min > max(rule.min - elsewhere, 0) {
      found.push(:too_few(share.among, share.min))
    }
  }

  found
}

fn list_removed(combined: Combined, max_reported: Size, edit counter: Counter) -> List<List<Id>> {
  offered = Set.of(combined.offered(edit counter))
  simplest = counter.simplest(combined.part, max_reported + offered.size)
  var removed = simplest.map(ids => (ids + combined.carried).sorted())
  removed.retain(ids => not offered.has(ids))
  removed.truncate(max_reported)
  removed
}

pub fn DishReport.lost(self) -> Nat {
  var total = nat(0)
  for listing in @listings { total = total.add(listing.lost) }
  total
}

// Returns true if it's plain that the report has this order among those that are lost.
pub fn DishReport.has_order(self, order: [Id]) -> Bool {
  claim if result { is_reported(self, order) }

  @listings.any(listing => {
    not listing.lost.is_zero()
      and listing.answers.all(answer => answer.is_given_by(order))
      and listing.removals.any(removal => removal.has_order(order))
  })
}

fn Removal.has_order(self, order: [Id]) -> Bool {
  claim if result { describes(self, order) }

  match self {
    :choice(id) => order.has(id)
    :too_many(among, most) => among.count(id => order.has(id)) > most
    :too_few(among, least) => among.count(id => order.has(id)) < least
    :combinations(unoffered) => unoffered.has_order(order)
  }
}

fn Unoffered.has_order(self, order: [Id]) -> Bool {
  claim if result { is_removed(order, self) }

  picked = order.filter(id => @among.has(id))
  is_cut_short = nat(@listed.size).compare(@count) < 0
  if not is_cut_short { return @listed.has(picked) }

  (@group.min > 0 or not picked.is_empty()) and @group.options.all(option => {
    picked.any(id => not option.choices.has(id))
      or option.choices.any(id => not order.has(id) and @among.has(id))
  })
}

pub fn to_text(reports: [DishReport], sales: SalesReport? = none) -> Text {
  var text = ""
  for at, report in reports {
    text += dish_text(report)
    if sales is some(sold) { text += sold.dish_text(at, report.dish) }
  }

  dishes = reports.size.with_noun("dish", "dishes")
  listings = reports.sum(report => report.listings.size).with_noun("listing")
  affected = reports.count(report => not report.lost().is_zero())
  losses = if affected == 0 {
    "No orders were lost"
  } else {
    "{affected.with_noun("dish", "dishes")} lost orders"
  }

  text += "{dishes} became {listings}. {losses}.\n"
  if sales is some(sold) { text += sold.closing_text() }
  text
}

fn dish_text(report: DishReport) -> Text {
  lost = report.lost()
  var text = "{report.dish.name}: {report.listings.size.with_noun("listing")}, "
  if lost.is_zero() {
    text += "{counted(report.old_count, "order")}, none lost\n"
  } else {
    text += "{with_commas(lost)} of {counted(report.old_count, "order")} can no longer be placed\n"
  }

  for id in report.discontinued {
    text += "  No longer offered at all: {report.dish.path(id)}\n"
  }

  for id in report.unreachable {
    text += "  Left out, as the old menu never allowed it: {report.dish.path(id)}\n"
  }

  for listing in report.listings {
    if listing.lost.is_zero() { continue }
    text += "  {listing.heading} loses {counted(listing.lost, "order")}:\n"
    for removal in listing.removals { text += "    - {removal_text(report.dish, removal)}\n" }
  }

  text
}

fn removal_text(dish: Dish, removal: Removal) -> Text {
  match removal {
    :choice(id) => "any with {dish.path(id)}"
    :too_many(among, most) => "any with more than {most} of these from {group_members(dish, among)}"
    :too_few(among, least) =>
      "any with fewer than {least} of these from {group_members(dish, among)}"
    :combinations(unoffered) => unoffered_text(dish, unoffered)
  }
}

fn group_members(dish: Dish, ids: [Id]) -> Text {
  group = dish.groups[dish.choices[ids[0]].group]
  "{group.path}: {ids.map(id => dish.choices[id].name).join(", ")}"
}

fn unoffered_text(dish: Dish, unoffered: Unoffered) -> Text {
  title = unoffered.group.name
  var text = "any with {counted(unoffered.count, "removed combination")} for \"{title}\""
  if unoffered.has_wide_title {
    by_group = unoffered.among.group_by(id => dish.choices[id].group)
    text += " (counting only {by_group.map((_, ids) => group_members(dish, ids)).join("; ")})"
  }

  text += ":"
  peers = naming.peers_under_title(dish, unoffered.among)
  for ids in unoffered.listed { text += "\n        {naming.combination(dish, ids, peers)}" }

  rest = unoffered.count.checked_sub(nat(unoffered.listed.size)) else panic("only some are listed")
  if not rest.is_zero() {
    text += "\n        and {with_commas(rest)} more: all the others that this group doesn't offer"
  }

  text
}

fn counted(count: Nat, noun: Str) -> Text {
  "{with_commas(count)} {noun}{if count == nat(1) { "" } else { "s" }}"
}

pub fn with_commas(count: Nat) -> Text {
  digits = count.decimal()
  var text = ""
  for at, digit in digits.bytes {
    if at > 0 and (digits.size - at) % 3 == 0 { text.push(',') }
    text.push(digit)
  }

  text
}
