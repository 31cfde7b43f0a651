#!/bin/sh
# Converts a large menu with the built program: 20 pizzas, each with 3 sizes and any number of 60
# toppings whose price depends on the size. Each pizza has 3 × 2^60 orders.
set -eu

price='"price": 1, "prices": [{"when": {"Size": ["Large"]}, "price": 2}]'
toppings=$(seq 60 | sed "s/.*/{\"name\": \"Topping &\", $price}/" | paste -sd, -)
sizes='{"name": "Small"}, {"name": "Medium", "price": 2}, {"name": "Large", "price": 4}'
groups="{\"name\": \"Size\", \"min\": 1, \"max\": 1, \"options\": [$sizes]},"
groups="$groups {\"name\": \"Toppings\", \"min\": 0, \"max\": 60, \"options\": [$toppings]}"
dishes=$(seq 20 | sed "s/.*/{\"name\": \"Pizza &\", \"price\": 9, \"groups\": [$groups]}/" | paste -sd, -)
echo "{\"dishes\": [$dishes]}" > menu.json

"$PROGRAM" menu.json -o new.json -r report.txt
grep -qxF 'Pizza 20: 2 listings, 3,458,764,513,820,540,928 orders, none lost' report.txt
grep -qxF '20 dishes became 40 listings. No orders were lost.' report.txt
grep -qF '"Toppings (3 of 3)"' new.json

# With no splitting, all but 20 of each pizza's orders have to go.
"$PROGRAM" menu.json -o new.json -r report.txt --max-listings 1
grep -qF 'Pizza 20: 1 listing, 3,458,764,513,820,540,908 of 3,458,764,513,820,540,928' report.txt
grep -qF 'and 3,458,764,513,820,539,908 more' report.txt
