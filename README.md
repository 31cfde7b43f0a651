# flatmenu

flatmenu is a command for a restaurant whose menu has choices inside choices, but whose online
ordering system allows only independent groups of options with fixed surcharges. On the old menu, a
topping's price may depend on the pizza's size, and picking the salad may open a choice of dressing.

The command reads that menu and writes a flat one. It combines small groups that depend on each
other, and it splits a dish into several *listings*, which are separate items on the new menu, where
that saves orders or is tidier. Some orders may not fit the new system's limits, so it also writes a
report of the orders that customers can no longer place.

## Converting a menu

From the top of this project, build the command and convert the sample menu:

    stet build
    tmp/main examples/family.json --out tmp/new.json

This writes the new menu to tmp/new.json. There the pizza has one listing for each size, and the
burger's salad has become options such as "Salad (Dressing: Ranch)". The command prints this report:

    Pizza: 3 listings, 120 orders, none lost
    Burger: 1 listing, 16 orders, none lost
    Lemonade: 1 listing, 1 order, none lost
    3 dishes became 5 listings. No orders were lost.

Tighter limits can cost orders. This run allows only 3 options in a group and 3 listings for a dish:

    tmp/main examples/family.json --out tmp/new.json --max-options 3 --max-listings 3

Its report begins with the small pizzas that can no longer be ordered:

    Pizza: 3 listings, 24 of 120 orders can no longer be placed
      Pizza (Small) loses 6 orders:
        - any with more than 1 of these from Toppings: Ham, Anchovies

To convert your own menu, write it as [The old menu](#the-old-menu) describes. If you have a record
of [sales](#sales), the command can use it to keep what sells.

## What you can rely on

**Every new menu is checked before it's written.** It's proved that no dish skips those checks, and
that a menu which passes them keeps these promises:

- Every order on the new menu was allowed before, and costs the same to the cent.
- Every order shows exactly the allergen notes of its dish and its ingredients.
- No group has more options than the limit.
- Every old order can still be placed in just one way, or else is recorded as lost.

**Some things are only tested.** Tests check that valid menus pass those checks, and that few orders
or sales are lost. They also cover the names that customers see, and the wording of the report,
which is printed from the record of lost orders. The full lists are in
[The proofs and tests in detail](#the-proofs-and-tests-in-detail), and [Limits](#limits) says where
the command falls short.

## Options and exit codes

The command takes the old menu's file and any of these options.

| Option | Meaning | Default |
|-|-|-|
| `--sales FILE` | what has sold, so as to lose the fewest sales. See [Sales](#sales) | |
| `-o`, `--out FILE` | where the new menu goes | standard output |
| `-r`, `--report FILE` | where the report goes | standard error |
| `--max-options N` | the most options in a group | 20 |
| `--max-listings N` | the most listings for a dish. Raising it usually loses fewer orders | 12 |
| `--max-reported N` | how many of a group's removed combinations, or of a dish's lost orders that sold, are spelled out. The rest are counted | 1000 |

It exits with 0 once both are written, even if orders or sales were lost, with 1 for a mistake in
the menu or the sales, with 2 for a bad argument or an unreadable file, and with 3 if it couldn't
write. If one of the checks below fails, which would be a bug, it exits with 101 and writes nothing.

## Reading the report

You don't need the new menu for this. An old order is lost just if it fits some reason, which is a
line that begins with "- any with", together with the heading above that reason.

    Burger (Sides > Salad > Dressing: not Ranch) loses 18 orders:
      - any with Sides > Salad

So these are the burgers with a salad and no Ranch. A heading says nothing about choices that it
doesn't name, and all of its parts have to hold:

| Part of a heading | The order has |
|-|-|
| "Extras: Ham, Egg", or "Side: Salad (Dressing: Ranch)" | all of these |
| "Size: Small, Medium or Large" | one of these |
| "Extras: not Ham or Egg", or with short names "no Ham or Egg" | none of these |

The heading is the listing's name if that reads true, and then a "#2" means nothing. Otherwise it
spells out the old orders that the listing stands for, and may be no listing's name. Its count is
of that listing's losses. An order may fit several reasons, but is counted once.

    - any with 1 removed combination for "Side":
        Salad (Leave out: Feta)

Each line below such a reason is all that the order has from the groups or choices in the title, and
from the groups that those open. So this one doesn't cover a salad that also leaves out walnuts.
What the heading already gives every order needn't be repeated. If the title is followed by a note
like "(counting only Extras: Ham, Egg)", go by just those choices, whatever else the order has.
Combinations past `--max-reported` are only counted.

## The old menu

It's JSON, as in [examples/family.json](examples/family.json): `{"dishes": [...]}`. Fields in
brackets may be left out, and unknown fields are refused.

- **A dish** has `name`, `price`, [`description`], [`allergens`] and [`groups`].
- **A group** has `name`, `min`, `max`, `options` and [`short_names`]. A customer picks from `min`
  to `max` of its options.
- **An option** has `name`, and may have:
  - `price`, its surcharge, and `allergens`, a list of notes.
  - `groups`, which choosing it opens.
  - `prices`, such as `[{"when": {"Size": ["Large"]}, "price": 1.25}]`. The first whose `when` is
    met replaces `price`.
  - `only_with`, a condition that has to be met, and `not_with`, whose options are all forbidden.
    It makes no difference which of two options carries a `not_with`, or if both do.

A condition maps groups to some of their options, and is met if the order has one of those options
from each group. A nested group goes by its path, such as `"Side > Salad > Dressing"`.

## The new menu

It's `{"listings": [...]}`. A listing has `name`, the old `dish`, [`description`], `price`,
`allergens`, `choices` and `groups`. A group has `name`, `min`, `max` and `options`, and an option
has `name`, `price`, `allergens` and `choices`. `choices` are the paths of the old options that a
listing or an option stands for, so the kitchen can tell what was ordered.

## Prices

Where a customer has to pick a fixed number of a group's options, its cheapest surcharge moves into
the listing's price, once for each pick, and comes off each option. So a 0.00 latte with sizes at
3.50, 4.00 and 4.75 lists at 3.50, with Small at 0.00, Medium at 0.50 and Large at 1.25. This goes
by each listing's own groups and the options left in them, and every order costs what it did.

A group that may be skipped, or that has a free option, keeps its surcharges. So does one like "pick
1 to 3", since the second and third picks would be undercharged.

## Sales

With `--sales`, the new menu keeps what sells, and the report says which sales it would lose:

    tmp/main examples/family.json --sales examples/sales.json --out tmp/new.json --max-options 3 --max-listings 1

    ...
    Burger: 1 listing, 4 of 16 orders can no longer be placed
      ...
      Sales: 2 of 59 lost, worth 25.00
        - 2 sold: Side > Salad > Dressing > Vinaigrette
    Lemonade: 1 listing, 1 order, none lost
      Sales: 60, none lost
    3 dishes became 3 listings. 2 dishes lost orders.
    Skipped sales entry 8: no dish "Calzone"
    All sales: 2 of 196 lost, worth 25.00

The file is JSON, as in [examples/sales.json](examples/sales.json), and unknown fields are refused:

    {"sales": [{"dish": "Pizza", "choices": ["Size > Large", "Crust > Thin"], "count": 12}]}

- Put all the entries in one file. A second `--sales` is refused, even if it names the same file.
- `choices` are the paths of one whole order, in any sequence, and default to none. A nested path
  implies the choices above it, which may be given too.
- `count` is from 1 to a billion, and defaults to 1. Entries for one order add up.
- An entry that isn't an order of the old menu, or that repeats a path, is skipped and counts
  nowhere. The report gives its number, from 1, and the reason.

A dish that would lose no sale stays just as it is without `--sales`. For any other, losing the
fewest sales comes first, even if that takes more listings or loses more orders that nobody placed.
Sales then decide which options and combinations stay, how a long "pick several" group is divided,
and how the dish is split into listings. Parts may be uneven, and an option may be dropped so that
the others can be picked together. "Worth" is the lost sales at the old menu's prices, and a dish's
lost orders are listed best seller first.

## Names

A choice that's named away from its own group comes with that group, in the new menu and the report:

| Name of | Examples |
|-|-|
| a listing | "Pizza (Size: Small or Medium)", "Burger (Leave out: not Cheese)" |
| a group | "Add cheese and Size", "Leave out: Peanuts; Size" |
| an option made from several groups | "Add cheese: Yes; Size: Single" |
| an option under its own group, "Side" | "Fries", "Salad (Leave out: Walnuts, Feta)" |

If a group's options speak for themselves, give it `"short_names": true` in the old menu. Its
choices are then named without it, as in "Pizza (Large)", "Salad (Ranch)" and "no Soup", except
where that would confuse two choices with the same name. It doesn't pass to the groups inside it,
and it changes only names. `false` is the same as leaving it out, and any other value is a mistake.

**Don't use `short_names` on a group like "Leave out",** or on one whose options are "Yes" and "No".
The salad without walnuts would be called "Salad (Walnuts)", so a customer who's avoiding them would
pick "Salad", which has them.

## The proofs and tests in detail

The search that arranges a dish isn't proved. What it makes is **checked on every run,** before
anything is written. It's proved that no dish skips the checks, and that these follow if they pass,
for the JSON that was read and the JSON that's handed over to be written:

- Every order that a listing allows was allowed by the old dish, and costs the same to the cent.
- Every such order shows exactly the allergen notes of the dish and its chosen ingredients.
- No price or surcharge is negative, and a group with a fixed number of picks has a free option.
- No group has more options than the limit.
- Every dish has a listing, every listing can be ordered, and so can each of its options.
- No order of a dish can be placed in two ways, in one listing or in two.
- Every old order can still be placed or is recorded as lost, and never both. So a dish with no
  recorded losses has lost nothing. The report is printed from that record, but its wording is
  only tested (see below).

[src/promises.stet](src/promises.stet) says what both files mean, and is what to read to judge
these. [src/report.stet](src/report.stet) says what the record of losses means. The report's wording
is in src/printing.stet, src/caption.stet and src/naming.stet, and no claim covers it.

**Checked on every run with `--sales`:** each sale can be placed on the new menu, or else is among
the orders recorded as lost. It's proved that, if this passes, a dish's sales that count as lost are
exactly those that none of its listings allows, and their worth is what the old menu charged. It's
also proved that a sale only counts if the old menu allows it.

**Also checked on every run:** the orders kept and the orders reported lost add up to the old
menu's, for each listing and each dish. That the count of the old menu's orders is right is only
tested.

**Proved outright.** Reading a dish neither loses nor adds an order, a price or an allergen note.
Moving surcharges into a listing's price changes nothing in that listing but prices, and no order's
total. The new menu is written only after its own report has been. Nothing is written to `--out` or
`--report` until the system has said that it isn't the old menu or the sales, and the new menu isn't
written over `--report`. Every file that's given as `--sales` has been read, and its entries handed
to the conversion, before the report is written.

**Where the proofs stop.** These are only tested:

- That the checks pass for every valid menu. A run that stopped would break no proof. The tests
  convert random dishes, and also damage the results to see that each check notices.
- That few orders are lost. A menu that kept one order of each dish and reported the rest would
  break no proof. Tests check that a dish with one long group makes full use of its listings, and
  examples cover the other splits.
- The report's text. A test reads its headings and reasons as described above, without the new menu,
  and compares them with a plain model that lists every order of small random dishes.
- Reading the sales: that an entry becomes the right order, that its count is added to it, and that
  it's skipped only for the reason given. Also the report's text about sales, including the totals.
  These are compared with the same model.
- That no dish loses more sales than it would without `--sales`, that one which would lose none
  stays as it is, and that the sequence of the entries doesn't change the new menu. The model checks
  these on random dishes and sales.
- That few sales are lost. Tests check that a dish with one long "pick one" group keeps its best
  sellers, and compare 500 small "pick several" groups with every way of dividing them. Examples
  cover the rest.
- The report's lines on choices that are in no listing, and its count of a group's removed
  combinations. These are compared with the same model.
- Names. The proofs go by the `choices` of a listing or an option, and not by the name that a
  customer sees. Tests on random dishes check that each name has one meaning, matches those choices
  and gives their groups, and examples cover the rest of the wording.
- That `short_names` changes nothing but names. The checks hold with or without it, and a test on
  random dishes finds the same listings and the same lost orders either way.
- That it doesn't matter which option carries a `not_with`. A test moves them about in random
  dishes, with and without sales, and finds the same new menu and report.
- How the JSON fields are spelled, which mistakes in a menu are refused, and the limit on listings.
- That the two texts reach their files, and that the new menu is saved whole or not at all. If
  another program swaps the files during a run, nothing guards that.
- That a run is refused if the shell redirects an output onto the old menu, the sales or the other
  option's file. But `> menu.json` or `> sales.json` empties that file before the command starts,
  and with `> f 2> f` the new menu overwrites the report.
- That a run creates nothing if it's refused because `--out` and `--report` are one file. There's an
  exception where only writing the file can show that, as with a link to a file that isn't there
  yet. That run exits with 2 too, but leaves the report in the file.

## Limits

- The search for splits is greedy, so some other arrangement may lose fewer orders.
- A long "pick several" group can lose many orders while listings are to spare. Up to 3 of 24
  toppings loses 1,298 of 2,325 orders by default, and none with `--max-listings 14`.
- Raising a limit usually loses fewer orders, but now and then it loses more.
- A choice that every order of a listing has is sometimes asked again, and a group's title can name
  a choice that none of its options has. Say that every small pizza's crust needs tomato sauce, and
  clams need white sauce. "Pizza (Size: Small)" may then have a group called "Crust; Sauce; Extras:
  Clams", whose options all have tomato sauce and no clams. Its orders and prices are still right.
- A bad argument's message goes to standard error even if that's the old menu, as with
  `2>> menu.json`. The menu is then no longer valid JSON until you delete that line.

### Time and memory

A pizza with 4 sizes and 40 size-priced toppings takes about 0.1 s. One with up to 7 of 30 toppings,
of which 3 may be doubled, takes about 0.3 s and 5 MB, and so does one with whole and half toppings.
Those two lose nearly all their orders, since independent groups can't tie each topping to its
namesake.

These shapes of dish are still slow, and the first two can take exponential time and memory:

| Shape | Example | Took |
|-|-|-|
| Many conditions with no pattern | 100 toppings with 200 random `not_with` pairs | 27 s, 1.1 GB |
| A high `min` that conditions keep from being met | at least 8 doubles, of up to 7 of 30 toppings | 7 s and 1.5 GB to refuse |
| Three long groups, all tied together | up to 10 each of 24 whole, left and right toppings | 6 s, 0.2 GB |
| Two tied groups that are very long | up to 10 of 100 toppings, with 3 doubled | 4 s |
| Hundreds of options that open choices | up to 5 of 300 toppings, each with an amount | 50 s |

A very high `--max-listings` can be slow too. A pizza with 20 toppings priced by size and crust
needs 4 listings, but took 17 s with a limit of 10,000, and didn't finish in 400 s with 100,000.

The search for sales is greedy too, so some other arrangement may lose fewer. With 100,000 entries,
a pizza with 24 toppings, up to 5, took about 3 s, or 8 s when nearly every entry was a different
order. One with 60 toppings, up to 8, took 18 s, and one with three long groups took 33 s. Up to
10 each of 24 whole and half toppings took 9 s with just 2,000 entries.
