# flatmenu

Converts a restaurant menu with nested choices into a flat ordering format. See SPEC.md.
