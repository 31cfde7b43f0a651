# Notes

## Open questions about the spec
None.

## Rules that must always hold
1. A customer can't order anything that the old menu didn't allow.
2. Every order costs what it did before, to the cent.
3. An allergen note shows wherever its ingredient does, and nowhere else.
4. No group has more options than the limit.
5. Every order that can no longer be placed is in the report, and the report names no other. That
   holds as it's written: each reason with the headings above it, and without the new menu. Only
   what `--max-reported` leaves to a count is excepted.
6. There is only one way to place each order.
7. A run never overwrites the old menu or the sales, and never writes a new menu without its report.
8. Every dish has a listing, and every listing and every option can be ordered.
9. A run that's refused creates no file, unless only writing it can show that `--out` and `--report`
   are the same.
10. No name in the new menu or the report gives a choice without its group, unless that group is the
    one it's listed under, is shown in its path, or has short names.
11. `short_names` changes only names: never a listing's orders, prices or allergen notes, nor which
    orders are lost.
12. The sales reported lost are exactly those that the old menu allows and the new one doesn't.
13. No dish loses more sales than it would in the menu made without `--sales`, under the same
    limits. One that would lose none there is arranged exactly as it is there.
14. The sequence of the sales entries never changes the new menu.
15. Rules 1 to 11, and those from 16 on, hold whatever sells.
16. No price or surcharge in the new menu is negative.
17. Moving surcharges into a listing's price changes only prices. It has no say in the listings,
    groups, options, names, allergen notes or their order, nor in the report.
18. A group whose number of picks can vary, such as "pick 1 to 3", keeps its surcharges, since every
    order has to cost the same. So a 0.00 cone with scoops from 2.00 lists at 0.00.
19. Which of two options carries a `not_with`, or whether both do, changes neither the new menu nor
    the report.
20. A file given as `--sales` is counted, or else the run is refused. So a second `--sales` exits
    with 2, even for the same file, and creates or changes no file.

## Other rules
- Both menus are JSON of our own design. By default a group has at most 20 options, and a dish at
  most 12 listings.
- There are no discounts, so a negative price is refused. No choice is taken twice, so "double
  cheese" has to be a choice of its own.
- A group of the new menu whose `min` equals its `max` has its cheapest surcharge taken off each
  option, and added to the listing's price once for each pick. Each part of a divided group, such as
  "Sides (1 of 2)", goes by its own `min`, `max` and options.
- With `--sales`, losing the fewest sales comes before everything below about what's kept and how
  it's arranged, which then settles ties. So one more sale is worth another listing, and an option
  may be dropped so that the rest of a "pick several" group can share one maximum.
- A sale is lost if any of its groups loses it. So where several groups are too long, a group's best
  sellers are counted among the sales that the others keep.
- A "pick one" group that's divided among listings by its sales may have its best sellers in one
  listing and the next best in another, and not runs of neighbors.
- A sales entry that repeats a path is skipped as one that "the old menu doesn't allow". A dish
  whose entries are all skipped has no "Sales" line.
- A mistake in the sales names its entry by the number that the report would use, from 1. A control
  character in a skipped entry's dish or path is printed as in `\u000a`. Entry numbers have commas
  like any other.
- Keeping the most orders comes before keeping every choice, so long as the report names each choice
  that's gone.
- The report spells out 1,000 removed combinations for a group by default, and counts the rest.
- The slow cases, `> menu.json`, `> f 2> f` and a file swapped during a run are accepted limits,
  which README.md describes.
- Losing fewer orders comes before tidiness, and sales aside, every order counts the same. If some
  must be lost anyway, a more cluttered plan has to save over 1% of those lost or those kept.
- The tidier menu has the lower score, at 1 for a plain option, 2 for a combined one and 6 for a
  listing.
- A "pick several" group that's too long becomes "Toppings (1 of 2)" and so on, with its minimum and
  maximum shared out. If that loses orders, the dish is split on the group's last options instead,
  provided that doing so until the group fits takes no more listings than the limit.
- A "pick one" group that's too long is divided among listings, and loses options only once those
  are full.
- If a combined group is still too long, it keeps the simplest combination for each choice, and then
  the simplest others. But if more orders survive that way, an awkward extra is withdrawn instead,
  or "up to 3 toppings" becomes three picks of one from different toppings.
- Choosing nothing in an optional group doesn't count toward the limit.
- A choice that every order of a listing has is in that listing's name, and isn't asked again unless
  its price still depends on another.
- Parts of a name that stand side by side are separated by "; " if any of them begins with a group.
  A title of groups alone is joined by "and" even so.
- Choices from one group that are named together give it once. But a listing names what every order
  has before what it may have or lacks, as separate parts: "Pizza (Extras: Ham; Extras: not Egg)".
- If a dish has two groups of one name, a nested one is named after the choice that opens it, as in
  "Child: Pasta Sauce".
- A choice with short names gets its group back if it has a namesake, as in "Left: Chicken" or
  "Left: not Chicken". The group then goes in front of all its choices that are named with it.
- A name that would still be repeated in the new menu gets "#2", "#3" and so on, and the report
  has that number wherever it uses the name. A listing never takes another dish's name.
- A listing's name heads its losses if it isn't shortened, all of those losses fit it, and every
  order that fits it and a reason is lost, from whichever listing. Any other heading gives each
  group's whole path, even with `short_names`. The listing keeps its name either way.
- A title gets a "counting only" note if it takes in a choice that an order may have beside its
  combinations, even where other reasons happen to cover those orders.
- A choice that the old menu never allowed is left out, and the report says so. A dish with no
  possible order is an error, as are a repeated name and a condition on the option itself.
- The shell's `>` and `2>` count like `--out` and `--report`, so they can't name the old menu, the
  sales or the file of the other option. If standard error is the old menu or the sales, the run
  exits with 2 and no message.
- Names and allergen notes are compared exactly as they're spelled.
- Prices have at most two decimal places. A `max` above the number of options means any number.
