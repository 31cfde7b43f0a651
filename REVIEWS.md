# Reviews

## 2027-01-07, of be78157

Two bugs, both in the report's text. No wrong price, allergen note or order, and no panic.

### What I tried
- About 25,000 random dishes under tight limits. Those small enough to list were compared with a
  model of my own, most of them with and without `--sales`: orders, prices, allergen notes, limits,
  the report's counts and sales totals, and shuffled sales. All agreed.
- About 42,000 more, reading the report as its owner would, with each listing's name taken at its
  word. About 1 in 75 showed one of the two bugs.
- About 1,700 large random dishes at the default limits, some 30 written by hand, and 100,000 sales
  entries. The slowest dish took 39 s, with four groups in which every option opens a choice.
- Odd prices, repeated fields, empty and doubled files, the largest limits, and outputs that are
  links to the old menu, one file twice, a folder or in a missing folder. All were handled.

### Bug 1: the report says that orders are lost which can still be placed
Run with `--max-options 2 --max-listings 2`:

    {"dishes": [{"name": "Burger", "price": 10, "groups": [
      {"name": "Sides", "min": 0, "max": 2, "options": [
        {"name": "Salad", "groups": [{"name": "Dressing", "min": 0, "max": 1, "options": [
          {"name": "Ranch"}, {"name": "Caesar"}, {"name": "Honey"}]}]},
        {"name": "Fries"}, {"name": "Slaw"}]},
      {"name": "Bun", "min": 1, "max": 1, "options": [
        {"name": "White"},
        {"name": "Brioche", "price": 1, "prices": [
          {"when": {"Sides > Salad > Dressing": ["Ranch", "Caesar", "Honey"]}, "price": 0.5}]}]}]}]}

The listings are "Burger" and "Burger (Sides: Salad (Dressing: Ranch))", and the report says:

    Burger: 2 listings, 18 of 32 orders can no longer be placed
      No longer offered at all: Sides > Salad > Dressing > Caesar
      No longer offered at all: Sides > Salad > Dressing > Honey
      Burger loses 18 orders:
        - any with Sides > Salad

That describes all 24 orders with a salad, but the 6 with Ranch can still be placed. The report
should describe only the 18 with a salad and no Ranch, since it "names no other" order than the lost
ones (NOTES.md, rule 5). Here the name "Burger" doesn't say that Ranch is left to the other listing.
I saw this only with tight limits.

### Bug 2: lost orders are reported under a name that rules them out
Run with `--max-options 2 --max-listings 1`:

    {"dishes": [{"name": "Wrap", "price": 10, "groups": [
      {"name": "Fillings", "min": 3, "max": 4, "options": [
        {"name": "Egg"}, {"name": "Rice"}, {"name": "Beans"},
        {"name": "Tofu", "not_with": {"Fillings": ["Egg", "Ham"]}}, {"name": "Ham"}]}]}]}

The report says:

    Wrap: 1 listing, 3 of 6 orders can no longer be placed
      No longer offered at all: Fillings > Tofu
      Wrap (Fillings: Beans, Ham) loses 3 orders:
        - any with fewer than 1 of these from Fillings: Egg, Rice
        - any with more than 1 of these from Fillings: Beans, Tofu
        - any with fewer than 1 of these from Fillings: Beans, Tofu
        - any with fewer than 1 of these from Fillings: Ham

No order with Beans and Ham is lost. The three lost ones are Egg + Rice + Beans, Egg + Rice + Ham
and Rice + Beans + Tofu. Every lost order should be in the report (SPEC.md, and rule 5), but the
first two are there only for a reader who ignores the name. Yet the name can't be ignored: elsewhere
it's all that says which orders a line is about. This also happens at the default limits, as with a
dish that had 3 sizes, a "pick 1 to 3" of 6 and an "up to 3" of 25, tied by 8 conditions. Its report
had "any with fewer than 1 of these" about a choice in the listing's own name.

### For the owner to decide
README.md or NOTES.md admits each of these, but they could hurt.

1. **One "Plain" option costs a pizza over half of its orders, at the default limits.** Take 4 sizes
   and any number of 12 toppings, each 1.00, 1.25, 1.50 or 1.75 by size. That makes 4 listings and
   loses nothing. Now add a 13th topping, "Plain", that's `not_with` the other 12. It makes 12
   listings and loses 9,190 of 16,388 orders: a Small or an XL can have only one topping, and an XL
   only one of the first five. The same 4 listings and a fifth for Plain would lose none. The loss is
   reported, and README.md says that the search is greedy, but not that it can miss by this much.
   Of all that's on this page, this would cost a restaurant the most.
2. **"Pick 1 to 3" still lists at 0.00.** A 0.00 cone with scoops at 2.00, 2.50 and 2.50 is
   advertised at 0.00, which is what the latte ticket complains of. NOTES.md has the open question.
3. **`> f 2> f` loses the report** and exits with 0, so nothing tells of any lost orders.

## 2027-01-07, of 9796faa

A second look at the same code, where the first didn't go. Four bugs: two of time or memory, one of
names and one of a damaged file. No panic.

### What I tried
- About 100 dishes shaped like real ones (half-and-half, double toppings, three different scoops,
  prices by size and crust), for time and memory. A dozen of them with up to 2,000 sales.
- One argument raised at a time, up to a billion, comparing losses and times.
- Up to 20,000 small random dishes, nested up to five deep, many with sales. I compared each
  listing's name and titles with the orders that it allows, which found bug 3. I didn't compare
  prices again.
- About 400 dishes with long "pick one" groups. None lost an order with a listing to spare.
- 15,000 dishes in one menu (9 s), nesting 100 deep, and about 20 odd or broken sales files.
- Pipes, closed streams, hard links, the old menu on standard input, and repeated arguments.

### Bug 1: a pizza with "double" toppings uses up the machine's memory, at the default limits
It has up to 7 of 30 toppings, and up to 3 of those may be doubled, each as a choice of its own, as
NOTES.md advises. This prints the menu:

    import json
    tops = [f"T{i}" for i in range(1, 31)]
    print(json.dumps({"dishes": [{"name": "Pizza", "price": 9, "groups": [
      {"name": "Toppings", "min": 0, "max": 7, "options": [{"name": t} for t in tops]},
      {"name": "Double", "min": 0, "max": 3, "options": [
        {"name": t, "only_with": {"Toppings": [t]}} for t in tops]}]}]}))

It should write a menu and a report in seconds, as it does for other pizzas of this size. It wrote
nothing, and I stopped it at 16 GB, after about 90 s. Up to 10 of 24 toppings did the same. Up to 7
of 20 takes 6 s and 0.8 GB. Two groups of the same toppings, "Whole" and "Half", with each half
`not_with` its whole, do the same: up to 5 of 30 took 4.9 GB, and up to 10 of 24 passed 16 GB.

README.md admits slow counting "when many options forbid each other", but its worst case is 100
toppings in 13 s and 2 GB. This menu is far smaller and has no `not_with`, and one such dish keeps
the whole menu from being converted.

### Bug 2: a high `--max-listings` takes minutes over a pizza that needs 4 listings
Its 20 toppings are priced by size and crust. This prints the menu:

    import json
    def pick(name, *options):
        return {"name": name, "min": 1, "max": 1, "options": [{"name": o} for o in options]}
    prices = [{"when": {"Size": ["Large"], "Crust": ["Deep"]}, "price": 2.5},
              {"when": {"Size": ["Large"]}, "price": 2}, {"when": {"Crust": ["Deep"]}, "price": 1.5}]
    print(json.dumps({"dishes": [{"name": "Pizza", "price": 9, "groups": [
      pick("Size", "Small", "Large"), pick("Crust", "Thin", "Deep"),
      {"name": "Toppings", "min": 0, "max": 20, "options": [
        {"name": f"T{i}", "price": 1, "prices": prices} for i in range(20)]}]}]}))

By default it makes 4 listings and loses nothing, in 0.1 s. A higher limit should give that answer
in about that time. The same bytes took 2 s with `--max-listings 1000`, and 17 s with 10000. With
100000, and with 1000000000, I stopped it after 400 s with nothing written. README.md says to raise
the limit to lose fewer orders, and the limit is for all dishes, so an owner who lifts it for
another dish's sake meets this. With prices by size alone, even a billion takes 0.1 s.

### Bug 3: a choice that every order has is asked again, and a title names one that none has
At the default limits:

    {"dishes": [{"name": "Pizza", "price": 9, "groups": [
      {"name": "Size", "min": 1, "max": 1, "options": [{"name": "Small"}, {"name": "Large"}]},
      {"name": "Crust", "min": 1, "max": 1, "options": [
        {"name": "Thin", "only_with": {"Size": ["Large"]}},
        {"name": "Deep", "only_with": {"Sauce": ["Tomato"]}},
        {"name": "Pan", "only_with": {"Sauce": ["Tomato"]}}]},
      {"name": "Sauce", "min": 1, "max": 1, "options": [{"name": "Tomato"}, {"name": "White"}]},
      {"name": "Extras", "min": 0, "max": 2, "options": [
        {"name": "Clams", "only_with": {"Sauce": ["White"]}},
        {"name": "Ham", "price": 1, "prices": [{"when": {"Size": ["Large"]}, "price": 2}]}]}]}]}

Every small pizza has tomato sauce, and none can have clams. The listing is "Pizza (Size: Small)",
with this group:

    Crust; Sauce; Extras: Clams
      Crust: Deep; Sauce: Tomato
      Crust: Pan; Sauce: Tomato

NOTES.md says that a choice that every order has "is in that listing's name, and isn't asked again
unless its price still depends on another". So it should be "Pizza (Size: Small; Sauce: Tomato)",
with a group "Crust" of Deep and Pan. The title also offers clams, which no option has. Orders and
prices are right. At the default limits, the random dishes had 127 listings whose name lacked such a
choice, and 37 such titles.

### Bug 4: a bad argument is written into the old menu
    cp examples/family.json m.json
    tmp/main m.json --max-options 0 2>> m.json

NOTES.md says that if standard error is the old menu, the run "exits with 2 and no message", and so
it does with good arguments. Here it exits with 2, but adds "flatmenu: --max-options must be 1 to
1000000000 (see --help)" to m.json, which the next run refuses as bad JSON. An unknown option does
the same. It takes two slips at once, and deleting the line mends the file.

### For the owner to decide
1. **A second `--sales` replaces the first without a word.** With `--sales jan.json --sales
   feb.json`, January's sales are neither kept nor counted, so the report can say "none lost" when
   some are. Nor is that file protected: adding `--out jan.json` overwrites it, and exits with 0.
2. **Raising a limit can lose more orders.** One more for `--max-options` did so for about 50 of the
   random dishes, once from none lost to 2 of 24. A higher `--max-listings` did for 4, all with
   `--sales`, once from 132 to 180 of 1,742, though README.md says "Raise it to lose fewer orders".
   None of these began at the default limits, and the losses are reported.
