#!/bin/sh
# Converts a pizza with 24 toppings, up to 5, against 100,000 sales. The popular toppings are the
# even-numbered ones, and every tenth sale is one favorite with four of them.
set -eu

toppings=$(seq 24 | sed 's/.*/{"name": "T&", "price": 1}/' | paste -sd, -)
groups='{"name": "Size", "min": 1, "max": 1, "options": [{"name": "S0"}, {"name": "S1"}]},'
groups="$groups {\"name\": \"Toppings\", \"min\": 0, \"max\": 5, \"options\": [$toppings]}"
echo "{\"dishes\": [{\"name\": \"Pizza\", \"price\": 9, \"groups\": [$groups]}]}" > menu.json

# awk's own random numbers differ from one version to another.
awk 'function random() { seed = seed * 16807 % 2147483647; return seed / 2147483647 }
  function add(topping) { if (!(topping in has)) line = line ", \"Toppings > T" topping "\""; has[topping] }
  BEGIN {
    seed = 1
    for (sale = 0; sale < 100000; sale++) {
      split("", has)
      line = "{\"dish\": \"Pizza\", \"choices\": [\"Size > S" int(random() * 2) "\""
      if (sale % 10 == 0) { add(14); add(16); add(18); add(20) }
      else for (left = int(random() * 6); left > 0; left--) {
        rank = int(random() * random() * 24)
        add(rank < 12 ? 24 - 2 * rank : 47 - 2 * rank)
      }
      print line "]}"
    }
  }' > entries

as_sales() { echo "{\"sales\": [$(paste -sd, -)]}"; }
as_sales < entries > sales.json
sort entries | as_sales > sorted.json
lost() { sed -n 's/^All sales: \([0-9,]*\) of 100,000 lost.*/\1/p' report.txt | tr -d ,; }

# One listing keeps the favorite, which takes uneven parts. A separate, slow search over all the
# sales found no division that loses fewer than 3,147.
"$PROGRAM" menu.json --sales sales.json -o new.json -r report.txt --max-listings 1
[ "$(lost)" -le 3147 ]
if grep -q 'Size > S.; Toppings > T14; Toppings > T16; Toppings > T18; Toppings > T20$' report.txt; then
  echo "the favorite was lost"
  exit 1
fi

# More listings lose fewer, and the sequence of the entries makes no difference.
"$PROGRAM" menu.json --sales sales.json -o new.json -r report.txt
[ "$(lost)" -lt 100 ]
"$PROGRAM" menu.json --sales sorted.json -o again.json -r /dev/null
cmp new.json again.json
