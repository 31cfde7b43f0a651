# flatmenu

Converts a restaurant menu with choices inside choices into a flat one, which has only independent
option groups with fixed surcharges. It combines small groups that depend on each other, splits a
dish into listings where that saves orders or is tidier, and reports the orders that customers can
no longer place.

    stet build
    tmp/main examples/family.json --out new.json

The pizza becomes one listing for each size, and the burger's salad becomes "Salad (Ranch)" and so
on. The report says:

    Pizza: 3 listings, 120 orders, none lost
    Burger: 1 listing, 16 orders, none lost
    Lemonade: 1 listing, 1 order, none lost
    3 dishes became 5 listings. No orders were lost.

Tighter limits can cost orders:

    tmp/main examples/family.json --out new.json --max-options 3 --max-listings 3

    Pizza: 3 listings, 24 of 120 orders can no longer be placed
      Pizza (Small) loses 6 orders:
        - any with more than 1 of these from Toppings: Ham, Anchovies
    ...

| Option | Meaning | Default |
|-|-|-|
| `-o`, `--out FILE` | where the new menu goes | standard output |
| `-r`, `--report FILE` | where the report goes | standard error |
| `--max-options N` | the most options in a group | 20 |
| `--max-listings N` | the most listings for a dish. Raise it to lose fewer orders | 12 |
| `--max-reported N` | how many of a group's removed combinations are spelled out. The rest are counted | 1000 |

It exits with 0 once both are written, even if orders were lost, with 1 for a mistake in the menu,
with 2 for a bad argument or an unreadable file, and with 3 if it couldn't write.

## The old menu

It's JSON, as in [examples/family.json](examples/family.json): `{"dishes": [...]}`. Fields in
brackets may be left out, and unknown fields are refused.

- **A dish** has `name`, `price`, [`description`], [`allergens`] and [`groups`].
- **A group** has `name`, `min`, `max` and `options`. A customer picks from `min` to `max` of them.
- **An option** has `name`, and may have:
  - `price`, its surcharge, and `allergens`, a list of notes.
  - `groups`, which choosing it opens.
  - `prices`, such as `[{"when": {"Size": ["Large"]}, "price": 1.25}]`. The first whose `when` is
    met replaces `price`.
  - `only_with`, a condition that has to be met, and `not_with`, whose options are all forbidden.

A condition maps groups to some of their options, and is met if the order has one of those options
from each group. A nested group goes by its path, such as `"Side > Salad > Dressing"`.

## The new menu

It's `{"listings": [...]}`. A listing has `name`, the old `dish`, [`description`], `price`,
`allergens`, `choices` and `groups`. A group has `name`, `min`, `max` and `options`, and an option has
`name`, `price`, `allergens` and `choices`. `choices` are the paths of the old options that a listing
or an option stands for, so the kitchen can tell what was ordered.

## What's proved, checked and tested

**Checked on every run.** Each listing is audited before anything is written, and the program stops
if one fails. It's proved that no listing skips the audit, and that if a listing passes:

- every order that it allows obeys the old dish's rules, and costs the same to the cent;
- every such order shows exactly the allergen notes of the dish and its chosen ingredients;
- none of its groups has more options than the limit.

That's about the dish as it was read and the listing before it's written. Reading the old JSON into
rules, and writing the new JSON, are only tested.

**Proved.** The new menu is written only after the step that writes the report has succeeded.

**Only tested,** against a plain model that lists every order of small random dishes: that the audit
passes, that the report describes and counts exactly the lost orders, and that no order can be placed
in two ways. The names, the report's wording, the choice of splits and the refusal to overwrite the
old menu are tested by examples.

## Limits

The search for splits is greedy, so some other arrangement may lose fewer orders. A pizza with 4
sizes and 40 size-priced toppings takes about 0.1 s. Counting orders can take exponential time when
many options forbid each other: 100 toppings with 200 random `not_with` pairs took 13 s and 2 GB.
