# Reviews

## 2027-01-07, of be78157

Two bugs, both in the report's text. No wrong price, allergen note or order, and no panic.

### What I tried
- About 25,000 random dishes under tight limits. Those small enough to list were compared with a
  model of my own, most of them with and without `--sales`: orders, prices, allergen notes, limits,
  the report's counts and sales totals, and shuffled sales. All agreed.
- About 42,000 more, reading the report as its owner would, with each listing's name taken at its
  word. About 1 in 75 showed one of the two bugs.
- About 1,700 large random dishes at the default limits, some 30 written by hand, and 100,000 sales
  entries. The slowest dish took 39 s, with four groups in which every option opens a choice.
- Odd prices, repeated fields, empty and doubled files, the largest limits, and outputs that are
  links to the old menu, one file twice, a folder or in a missing folder. All were handled.

### Bug 1: the report says that orders are lost which can still be placed
Run with `--max-options 2 --max-listings 2`:

    {"dishes": [{"name": "Burger", "price": 10, "groups": [
      {"name": "Sides", "min": 0, "max": 2, "options": [
        {"name": "Salad", "groups": [{"name": "Dressing", "min": 0, "max": 1, "options": [
          {"name": "Ranch"}, {"name": "Caesar"}, {"name": "Honey"}]}]},
        {"name": "Fries"}, {"name": "Slaw"}]},
      {"name": "Bun", "min": 1, "max": 1, "options": [
        {"name": "White"},
        {"name": "Brioche", "price": 1, "prices": [
          {"when": {"Sides > Salad > Dressing": ["Ranch", "Caesar", "Honey"]}, "price": 0.5}]}]}]}]}

The listings are "Burger" and "Burger (Sides: Salad (Dressing: Ranch))", and the report says:

    Burger: 2 listings, 18 of 32 orders can no longer be placed
      No longer offered at all: Sides > Salad > Dressing > Caesar
      No longer offered at all: Sides > Salad > Dressing > Honey
      Burger loses 18 orders:
        - any with Sides > Salad

That describes all 24 orders with a salad, but the 6 with Ranch can still be placed. The report
should describe only the 18 with a salad and no Ranch, since it "names no other" order than the lost
ones (NOTES.md, rule 5). Here the name "Burger" doesn't say that Ranch is left to the other listing.
I saw this only with tight limits.

### Bug 2: lost orders are reported under a name that rules them out
Run with `--max-options 2 --max-listings 1`:

    {"dishes": [{"name": "Wrap", "price": 10, "groups": [
      {"name": "Fillings", "min": 3, "max": 4, "options": [
        {"name": "Egg"}, {"name": "Rice"}, {"name": "Beans"},
        {"name": "Tofu", "not_with": {"Fillings": ["Egg", "Ham"]}}, {"name": "Ham"}]}]}]}

The report says:

    Wrap: 1 listing, 3 of 6 orders can no longer be placed
      No longer offered at all: Fillings > Tofu
      Wrap (Fillings: Beans, Ham) loses 3 orders:
        - any with fewer than 1 of these from Fillings: Egg, Rice
        - any with more than 1 of these from Fillings: Beans, Tofu
        - any with fewer than 1 of these from Fillings: Beans, Tofu
        - any with fewer than 1 of these from Fillings: Ham

No order with Beans and Ham is lost. The three lost ones are Egg + Rice + Beans, Egg + Rice + Ham
and Rice + Beans + Tofu. Every lost order should be in the report (SPEC.md, and rule 5), but the
first two are there only for a reader who ignores the name. Yet the name can't be ignored: elsewhere
it's all that says which orders a line is about. This also happens at the default limits, as with a
dish that had 3 sizes, a "pick 1 to 3" of 6 and an "up to 3" of 25, tied by 8 conditions. Its report
had "any with fewer than 1 of these" about a choice in the listing's own name.

### For the owner to decide
README.md or NOTES.md admits each of these, but they could hurt.

1. **One "Plain" option costs a pizza over half of its orders, at the default limits.** Take 4 sizes
   and any number of 12 toppings, each 1.00, 1.25, 1.50 or 1.75 by size. That makes 4 listings and
   loses nothing. Now add a 13th topping, "Plain", that's `not_with` the other 12. It makes 12
   listings and loses 9,190 of 16,388 orders: a Small or an XL can have only one topping, and an XL
   only one of the first five. The same 4 listings and a fifth for Plain would lose none. The loss is
   reported, and README.md says that the search is greedy, but not that it can miss by this much.
   Of all that's on this page, this would cost a restaurant the most.
2. **"Pick 1 to 3" still lists at 0.00.** A 0.00 cone with scoops at 2.00, 2.50 and 2.50 is
   advertised at 0.00, which is what the latte ticket complains of. NOTES.md has the open question.
3. **`> f 2> f` loses the report** and exits with 0, so nothing tells of any lost orders.
