# Notes

## Open questions about the spec
- **Which file formats?** The spec names none, so both menus are JSON of our own design. A real
  ordering service would need a small adapter.
- **What is the option limit?** The spec gives no number. It is `--max-options`, 20 by default.
- **How far may a dish be split?** With no end to splitting, nothing would ever be removed, but one
  pizza could become thousands of listings. So there is `--max-listings`, 12 a dish by default.
- **Can a choice be a discount, or be taken twice?** We assume not. A negative price is refused, and
  "double cheese" has to be a choice of its own.
- **Should a listing's name always give a choice's group?** It does so only to tell namesakes apart.
  So if Cheese is in a group called "Leave out", "Burger (Cheese)" is the one without cheese, and
  "Burger (no Cheese)" has it. "Burger (Leave out: Cheese)" would be clearer, but that form
  also gives "Pizza (Size: Large)". For now, each option's name has to make sense by itself.
- **Which matters more, the most orders or every choice?** We keep the most orders. So a deal of two
  pizzas, each one of six with its own sizes and toppings, drops three of the six altogether, and
  the report says so. Keeping every choice on the menu first would lose more orders.
- **Must every removed combination be spelled out?** There can be billions, so the report lists
  1,000 for a group and counts the rest. `--max-reported` raises that.

## Rules that must always hold
1. A customer can't order anything that the old menu didn't allow.
2. Every order costs what it did before, to the cent.
3. An allergen note shows wherever its ingredient does, and nowhere else.
4. No group has more options than the limit.
5. Every order that can no longer be placed is in the report, and the report names no other.
6. There is only one way to place each order.
7. A run never overwrites the old menu, and never writes a new menu without its report.
8. Every dish has a listing, and every listing and every option can be ordered.

## Other rules
- Losing fewer orders comes before tidiness, and every order counts the same, however unlikely. If
  some must be lost anyway, a more cluttered plan has to save over 1% of those lost or those kept.
- The tidier menu has the lower score, at 1 for a plain option, 2 for a combined one and 6 for a
  listing.
- A "pick several" group that's too long becomes "Toppings (1 of 2)" and so on, with its minimum and
  maximum shared out. If that loses orders, the dish is split on the group's last options instead,
  provided that doing so until the group fits takes no more listings than the limit.
- A "pick one" group that's too long is divided among listings, and loses options only once those
  are full.
- If a combined group is still too long, it keeps the simplest combination for each choice, and then
  the simplest others. But if more orders survive that way, an awkward extra is withdrawn instead,
  or "up to 3 toppings" becomes three picks of one from different toppings.
- Choosing nothing in an optional group doesn't count toward the limit.
- A choice that every order of a listing has is in that listing's name, and isn't asked again unless
  its price still depends on another.
- If a dish uses a name twice, the new menu and the report say which is meant, as in "Left: Chicken"
  or "Child: Pasta Sauce".
- A name that would still be repeated in the new menu gets "#2", "#3" and so on, and the report
  uses that name. A listing never takes another dish's name.
- The report's reasons for one listing may overlap. Its totals count each order once.
- A choice that the old menu never allowed is left out, and the report says so. A dish with no
  possible order is an error, as are a repeated name and a condition on the option itself.
- The shell's `>` and `2>` count like `--out` and `--report`, so they can't name the old menu or the
  file of the other option. If standard error is the old menu, the run exits with 2 and no message.
- Names and allergen notes are compared exactly as they're spelled.
- Prices have at most two decimal places. A `max` above the number of options means any number.
