{"sales": [
  {"dish": "Pizza", "count": 40, "choices": ["Size > Large", "Crust > Thin", "Toppings > Ham", "Toppings > Anchovies"]},
  {"dish": "Pizza", "count": 25, "choices": ["Size > Small", "Crust > Deep", "Toppings > Mushrooms"]},
  {"dish": "Pizza", "count": 12, "choices": ["Size > Medium", "Crust > Thin"]},
  {"dish": "Burger", "count": 30, "choices": ["Side > Fries", "Extras > Bacon"]},
  {"dish": "Burger", "count": 18, "choices": ["Side > Salad > Dressing > Blue cheese"]},
  {"dish": "Burger", "count": 9, "choices": ["Side > Salad > Dressing > Ranch"]},
  {"dish": "Burger", "count": 2, "choices": ["Side > Salad > Dressing > Vinaigrette"]},
  {"dish": "Calzone", "count": 4},
  {"dish": "Lemonade", "count": 60}
]}
