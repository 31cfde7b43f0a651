// Carries what's been checked about one dish over to the whole menu, as it's written.
part of convert

spec fn is_verified(dish: Dish, flattened: Flattened, max_options: Int) -> Bool {
  flattened.listings.size > 0
    and meaning.place_each_order_once(flattened.listings)
    and losses.reports_just_the_losses(dish, flattened.listings, flattened.report)
    and every each in flattened.listings {
      meaning.keeps_promises(dish, each) and meaning.is_within(each, max_options)
    }
}

proof fn ids_lead_back(source: MenuDish, told: DishReport, order: [Text]) {
  require nested.is_read_from(told.dish, source), promises.was_allowed(source, order)
  claim every id in promises.ids_in(told, order) { id < told.dish.choices.size }
  claim meaning.paths_of(told.dish, promises.ids_in(told, order)) == order
}

proof fn report_is_kept(
  source: MenuDish,
  flattened: Flattened,
  added: [MenuListing],
  max_options: Int,
) {
  require nested.is_read_from(flattened.report.dish, source)
  require is_verified(flattened.report.dish, flattened, max_options)
  require flat.are_written_as(added, flattened.report.dish, flattened.listings)
  claim promises.reports_dish(source, added, flattened.report)

  told = flattened.report
  prove every order: List<Text> {
    if promises.was_allowed(source, order) {
      (any each in added { promises.can_order(each, order) })
        != report.is_reported(told, promises.ids_in(told, order))
    }
  } by {
    ids_lead_back(source, told, order)
    nested.reading_keeps_meaning(told.dish, source, promises.ids_in(told, order))
    flat.writing_keeps_orders(
      source,
      told.dish,
      flattened.listings,
      added,
      promises.ids_in(told, order),
    )
  }
}

// `reports` has those of the dishes before this one.
proof fn one_more_dish(
  dishes: [MenuDish],
  dish: Dish,
  flattened: Flattened,
  earlier: [MenuListing],
  added: [MenuListing],
  reports: [DishReport],
  max_options: Int,
) {
  require reports.size < dishes.size, nested.is_read_from(dish, dishes[reports.size])
  require every other in dishes[..reports.size] { other.name != dishes[reports.size].name }
  require promises.keeps_menu(dishes[..reports.size], earlier, reports, max_options)
  require flattened.report.dish == dish, is_verified(dish, flattened, max_options)
  require flat.are_written_as(added, dish, flattened.listings)
  claim promises.keeps_menu(
    dishes[..reports.size + 1],
    earlier + added,
    reports + [flattened.report],
    max_options,
  )

  at = reports.size
  flat.writing_keeps_promises(dishes[at], dish, flattened.listings, added, max_options)
  report_is_kept(dishes[at], flattened, added, max_options)
}
