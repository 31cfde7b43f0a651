# Notes

## Open questions about the spec
- **Which file formats?** The spec names none, so both menus are JSON of our own design. A real
  ordering service would need a small adapter.
- **What is the option limit?** The spec gives no number. It is `--max-options`, 20 by default.
- **How far may a dish be split?** With no end to splitting, nothing would ever be removed, but one
  pizza could become thousands of listings. So there is `--max-listings`, 12 a dish by default.
- **Can a choice be a discount, or be taken twice?** We assume not. A negative price is refused, and
  "double cheese" has to be a choice of its own.

## Rules that must always hold
1. A customer can't order anything that the old menu didn't allow.
2. Every order costs what it did before, to the cent.
3. An allergen note shows wherever its ingredient does, and nowhere else.
4. No group has more options than the limit.
5. Every order that can no longer be placed is in the report, and the report names no other.
6. There is only one way to place each order.
7. A run never overwrites the old menu, and never writes a new menu without its report.
