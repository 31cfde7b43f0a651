#!/bin/sh
# Converts pizzas that have two groups of the same toppings, with each one tied to its namesake.
# Each takes under a second, so the time limit only fails a count that has become exponential.
set -eu

# Takes the number of toppings, each group's maximum, the condition and the number of orders.
convert() {
  first=$(seq "$1" | sed 's/.*/{"name": "T&"}/' | paste -sd, -)
  second=$(seq "$1" | sed "s/.*/{\"name\": \"T&\", \"$4\": {\"First\": [\"T&\"]}}/" | paste -sd, -)
  groups="{\"name\": \"First\", \"min\": 0, \"max\": $2, \"options\": [$first]},"
  groups="$groups {\"name\": \"Second\", \"min\": 0, \"max\": $3, \"options\": [$second]}"
  echo "{\"dishes\": [{\"name\": \"Pizza\", \"price\": 9, \"groups\": [$groups]}]}" > menu.json

  timeout 15 "$PROGRAM" menu.json -o new.json -r report.txt || { echo "$*: exited with $?"; exit 1; }
  grep -qF " of $5 orders can no longer be placed" report.txt || { head -1 report.txt; exit 1; }
}

# Some toppings may be doubled.
convert 30 7 3 only_with 159,380,262
convert 24 10 3 only_with 612,640,906

# Others may go on one half.
convert 30 5 5 not_with 12,511,834,533
convert 24 10 5 not_with 24,297,831,974
convert 24 10 10 not_with 203,582,333,403
