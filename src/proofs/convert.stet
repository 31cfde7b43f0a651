// Adding one dish's listings leaves the other dishes' as they were.
part of convert

proof fn one_more_dish(
  dishes: [MenuDish],
  at: Size,
  earlier: [MenuListing],
  added: [MenuListing],
  max_options: Int,
) {
  require at < dishes.size, every dish in dishes[..at] { dish.name != dishes[at].name }
  require promises.keeps_menu(dishes[..at], earlier, max_options)
  require promises.keeps_dish(dishes[at], added, max_options)
  require every each in added { each.dish == dishes[at].name }
  claim promises.keeps_menu(dishes[..at + 1], earlier + added, max_options)

  prove promises.listings_of(dishes[at], earlier + added) == added
  prove every dish in dishes[..at] {
    promises.listings_of(dish, earlier + added) == promises.listings_of(dish, earlier)
  }
}
