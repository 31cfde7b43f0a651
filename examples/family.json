{"dishes": [
  {"name": "Pizza", "price": 9.00, "allergens": ["wheat", "milk"], "groups": [
    {"name": "Size", "min": 1, "max": 1, "short_names": true, "options": [
      {"name": "Small"},
      {"name": "Medium", "price": 3.00},
      {"name": "Large", "price": 5.50}]},
    {"name": "Crust", "min": 1, "max": 1, "options": [
      {"name": "Thin"},
      {"name": "Deep"},
      {"name": "Stuffed", "price": 2.00, "not_with": {"Size": ["Small"]}}]},
    {"name": "Toppings", "min": 0, "max": 3, "options": [
      {"name": "Mushrooms", "price": 0.75, "prices": [
        {"when": {"Size": ["Medium"]}, "price": 1.00}, {"when": {"Size": ["Large"]}, "price": 1.25}]},
      {"name": "Olives", "price": 0.75, "prices": [
        {"when": {"Size": ["Medium"]}, "price": 1.00}, {"when": {"Size": ["Large"]}, "price": 1.25}]},
      {"name": "Ham", "price": 1.25, "prices": [
        {"when": {"Size": ["Medium"]}, "price": 1.60}, {"when": {"Size": ["Large"]}, "price": 1.95}]},
      {"name": "Anchovies", "price": 1.25, "allergens": ["fish"], "prices": [
        {"when": {"Size": ["Medium"]}, "price": 1.60}, {"when": {"Size": ["Large"]}, "price": 1.95}]}]}]},

  {"name": "Burger", "description": "Beef in a toasted bun", "price": 11.50,
   "allergens": ["wheat", "sesame"], "groups": [
    {"name": "Side", "min": 1, "max": 1, "options": [
      {"name": "Fries"},
      {"name": "Salad", "price": 1.00, "allergens": ["celery"], "groups": [
        {"name": "Dressing", "min": 1, "max": 1, "options": [
          {"name": "Ranch", "allergens": ["milk", "egg"]},
          {"name": "Vinaigrette", "allergens": ["mustard"]},
          {"name": "Blue cheese", "price": 0.50, "allergens": ["milk"]}]}]}]},
    {"name": "Extras", "min": 0, "max": 2, "options": [
      {"name": "Bacon", "price": 1.50},
      {"name": "Cheddar", "price": 1.00, "allergens": ["milk"]}]}]},

  {"name": "Lemonade", "price": 3.25}
]}
