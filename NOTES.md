# Notes

## Open questions about the spec
None.

## Rules that must always hold
These hold with or without `--sales`, whatever sells.

1. A customer can't order anything that the old menu didn't allow.
2. Every order costs what it did before, to the cent.
3. An allergen note shows wherever its ingredient does, and nowhere else.
4. No group has more options than the limit.
5. Every order that can no longer be placed is in the report, and the report names no other. That
   holds as it's written: each reason with the headings above it, and without the new menu. Only
   what `--max-reported` leaves to a count is excepted.
6. There is only one way to place each order.
7. A run never overwrites the old menu or the sales, and never writes a new menu without its report.
   It counts every file that's given as `--sales` or else is refused, so a second one exits with 2,
   even for the same file. A run that's refused creates or changes no file, apart from its message,
   unless only writing the report can show that `--out` and `--report` are the same.
8. Every dish has a listing, and every listing and every option can be ordered.
9. No name in the new menu or the report gives a choice without its group, unless that group is the
   one it's listed under, is shown in its path, or has short names.
10. `short_names` changes only names: never a listing's orders, prices or allergen notes, nor which
    orders are lost.
11. The sales reported lost are exactly those that the old menu allows and the new one doesn't.
12. No dish loses more sales than it would in the menu made without `--sales`, under the same
    limits. One that would lose none there is arranged exactly as it is there.
13. The sequence of the sales entries never changes the new menu.
14. A group of the new menu whose `min` equals its `max` has its cheapest surcharge taken off each
    option, and added to the listing's price once for each pick. One whose number of picks can vary,
    such as "pick 1 to 3", keeps its surcharges. Each part of a divided group, such as "Sides (1 of
    2)", goes by its own `min`, `max` and options. No price or surcharge is ever negative, and the
    move changes only prices: it has no say in the listings, groups, options, names, allergen notes
    or their order, nor in the report.
15. Which of two options carries a `not_with`, or whether both do, changes neither the new menu nor
    the report.

## Other rules

### Reading the files
- Prices have at most two decimal places. There are no discounts, so a negative price is refused.
- No choice is taken twice, so "double cheese" has to be a choice of its own. A `max` above the
  number of options means any number.
- Names and allergen notes are compared exactly as they're spelled.
- A choice that the old menu never allowed is left out, and the report says so. A dish with no
  possible order is an error, as are a repeated name and a condition on the option itself.
- A mistake in the sales names its entry by the number that the report would use.
- If standard error is the old menu or the sales, the run exits with 2 and no message. That's only
  known once the command line has been read, so a bad argument's message still goes there.

### Arranging a dish
- Sales aside, every order counts the same. Losing fewer orders comes before keeping every choice,
  and the report names each choice that's gone. It comes before tidiness too, but if some orders
  must be lost anyway, a more cluttered plan has to save over 1% of those lost or those kept.
- The tidier menu has the lower score, at 1 for a plain option, 2 for a combined one and 6 for a
  listing.
- A "pick several" group that's too long becomes "Toppings (1 of 2)" and so on, with its minimum and
  maximum shared out. If that loses orders, the dish is split on the group's last options instead,
  provided that doing so until the group fits takes no more listings than the limit.
- A "pick one" group that's too long is divided among listings, and loses options only once those
  are full. With sales, the listings may go by how well its options sell, and not by runs of
  neighbors.
- If a combined group is still too long, it keeps the simplest combination for each choice, and then
  the simplest others. But if more orders survive that way, an awkward extra is withdrawn instead,
  or "up to 3 toppings" becomes three picks of one from different toppings.
- Choosing nothing in an optional group doesn't count toward the limit.
- With `--sales`, the rules above settle ties between arrangements that lose as many sales.
- A sale is lost if any of its groups loses it. So where several groups are too long, a group's best
  sellers are counted among the sales that the others keep.

### Names
- A choice that every order of a listing has is usually in that listing's name, and isn't asked
  again unless its price still depends on another. But if it takes several conditions together to
  force that choice, it may be left out of the name and asked again. In the same way, a group's
  title may name a choice that none of its options has.
- Parts of a name that stand side by side are separated by "; " if any of them begins with a group.
  A title of groups alone is joined by "and" even so.
- Choices from one group that are named together give it once. But a listing names what every order
  has before what it may have or lacks, as separate parts: "Pizza (Extras: Ham; Extras: not Egg)".
- If a dish has two groups of one name, a nested one is named after the choice that opens it, as in
  "Child: Pasta Sauce".
- If a choice with short names gets its group back for a namesake, as in "Left: not Chicken", the
  group goes in front of all its choices that are named with it.
- A name that would still be repeated in the new menu gets "#2", "#3" and so on, and the report
  has that number wherever it uses the name. A listing never takes another dish's name.

### The report
- A listing's name reads true as a heading if it isn't shortened, all of its losses fit it, and
  every order that fits it and a reason is lost, from whichever listing. Any other heading gives
  each group's whole path, even with `short_names`. The listing keeps its name either way.
- A title gets a "counting only" note if it takes in a choice that an order may have beside its
  combinations, even where other reasons happen to cover those orders.
- A sales entry that repeats a path is skipped as one that "the old menu doesn't allow". A dish
  whose entries are all skipped has no "Sales" line.
- A control character in a skipped entry's dish or path is printed as in `\u000a`. Entry numbers
  have commas like any other.
