// The lemmas and terms behind the claims that a report raises no false alarm.
part of false_alarms

spec fn makes(listing: Listing, ticks: [List<Bool>], order: [Id]) -> Bool {
  can_place(listing, ticks) and is_same_order(order_of(listing, ticks), order)
}

proof fn picks_are_counted(listing: Listing, ticks: List<List<Bool>>, order: [Id], among: [Id]) {
  require makes(listing, ticks, order), meaning.repeats_no_choice(listing)
  require among.all_distinct(id => id)
  claim picks(order, among) == number_among(order_of(listing, ticks), among)

  count_swaps(order_of(listing, ticks), among)
}

spec fn decides(listing: Listing, home: Size, among: [Id]) -> Bool {
  home < listing.groups.size
    and listing.groups[home].max == 1
    and (every id in listing.included { not among.has(id) })
    and every at, group in listing.groups {
      at == home or every option in group.options {
        every id in option.choices { not among.has(id) }
      }
    }
}

proof fn placed_order_is_offered(
  listing: Listing,
  ticks: [List<Bool>],
  order: [Id],
  home: Size,
  among: [Id],
) {
  require makes(listing, ticks, order), decides(listing, home, among)
  claim is_offered(order, among, listing.groups[home])

  group = listing.groups[home]
  prove every id in among { order.has(id) == adds(group, ticks, home, id) } by {
    order_has(listing, ticks, id)
  }

  ticked_size(group.options, ticks[home])
}
