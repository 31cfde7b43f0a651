// These tests run the real main on a simulated machine.
import json
import server/scenarios { CommandResult, check_all_or_nothing, read_file, run_command, write_file }

const tea = `{"dishes": [{"name": "Tea", "price": 2}]}`

const flat_tea = `
  {
    "listings": [
      {
        "name": "Tea",
        "dish": "Tea",
        "price": 2.00,
        "allergens": [],
        "choices": [],
        "groups": []
      }
    ]
  }
  `

const tea_report =
  "Tea: 1 listing, 1 order, none lost\n1 dish became 1 listing. No orders were lost.\n"

const family: [u8] = embed "../examples/family.json"

fn with_tool(scene: fn()) {
  scenarios.run(main, autostart: false, files: [("tea.json", tea)], scene)
}

fn refused(exit_code: u8, message: Str) -> CommandResult {
  CommandResult { exit_code, stderr: "flatmenu: {message}\n" }
}

test "the menu and the report are printed, or saved" with scenarios {
  with_tool(() => {
    expect run_command("tea.json") == CommandResult { stdout: flat_tea + "\n", stderr: tea_report }
    expect run_command("tea.json -o new.json -r report.txt") == CommandResult {}
    expect read_file("new.json") == flat_tea + "\n"
    expect read_file("report.txt") == tea_report
  })
}

test "a bad menu exits with 1, and writes nothing" with scenarios {
  with_tool(() => {
    write_file("bad.json", tea.replace("2", "-2"))
    expect run_command("bad.json -o new.json") == refused(1, `"dishes[0].price": can't be negative`)
    expect read_file("new.json") is none
  })
}

test "a dish that nobody could order is named, and nothing is written" with scenarios {
  with_tool(() => {
    write_file(
      "menu.json",
      `
        {"dishes": [{"name": "Tea", "price": 2}, {"name": "Toastie", "price": 4, "groups": [
          {"name": "Bread", "min": 1, "max": 1, "options": [
            {"name": "White", "not_with": {"Filling": ["Ham", "Egg"]}},
            {"name": "Rye", "not_with": {"Filling": ["Ham", "Egg"]}}]},
          {"name": "Filling", "min": 1, "max": 1, "options": [{"name": "Ham"}, {"name": "Egg"}]}]}]}
        `,
    )

    expect run_command("menu.json") == refused(1, "Toastie: its rules allow no order at all")
  })
}

test "a missing menu or a bad limit exits with 2" with scenarios {
  with_tool(() => {
    expect run_command("x") == refused(2, `"x": no such file or folder`)
    expect run_command("tea.json --max-options 0").exit_code == 2
    expect run_command("tea.json --max-listings 0").exit_code == 2
  })
}

test "no output overwrites the old menu, or the other output" with scenarios {
  with_tool(() => {
    expect run_command("tea.json -o ./tea.json") == refused(2, "--out would overwrite the old menu")
    expect run_command("tea.json -r tea.json")
      == refused(2, "--report would overwrite the old menu")
    expect run_command("tea.json -o new -r ./new")
      == refused(2, "--out and --report are the same file")
    expect read_file("tea.json") == tea
  })
}

const tea_sales = `{"sales": [{"dish": "Tea", "count": 3}]}`

test "the report counts the sales" with scenarios {
  with_tool(() => {
    write_file("sales.json", tea_sales)
    run = run_command("tea.json --sales sales.json")
    expect run.exit_code == 0 and run.stdout == flat_tea + "\n"
    expect run.stderr.lines() == [
      "Tea: 1 listing, 1 order, none lost",
      "  Sales: 3, none lost",
      "1 dish became 1 listing. No orders were lost.",
      "All sales: 3, none lost",
    ]
  })
}

test "bad sales exit with 1 and missing ones with 2, and neither writes anything" with scenarios {
  with_tool(() => {
    write_file("bad.json", tea_sales.replace("3", "0"))
    expect run_command("tea.json --sales bad.json -o new.json -r report.txt")
      == refused(1, `sales entry 1: "count": must be 1 to 1000000000`)
    expect run_command("tea.json --sales x -o new.json -r report.txt")
      == refused(2, `"x": no such file or folder`)
    expect read_file("new.json") is none and read_file("report.txt") is none
  })
}

test "no output overwrites the sales" with scenarios {
  with_tool(() => {
    write_file("sales.json", tea_sales)
    option = each("--out", "--report")
    expect run_command("tea.json --sales sales.json {option} ./sales.json")
      == refused(2, "{option} would overwrite the sales")
    expect read_file("sales.json") == tea_sales
  })
}

test "a second --sales is refused, and no file is created or changed" with scenarios {
  with_tool(() => {
    write_file("jan.json", tea_sales)
    write_file("feb.json", tea_sales.replace("3", "7"))
    second = each("feb.json", "jan.json", "missing.json")
    outputs = each("", "--out jan.json", "--report jan.json", "-o new.json -r report.txt")
    expect run_command("tea.json --sales jan.json --sales {second} {outputs}")
      == refused(2, "--sales can only be given once, so put all the entries in one file")
    expect read_file("jan.json") == tea_sales
    expect read_file("new.json") is none and read_file("report.txt") is none
  })
}

test "the help doesn't offer a second --sales" with scenarios {
  with_tool(() => {
    run = run_command("--help")
    expect run.exit_code == 0
    expect run.stdout.lines()[3]
      == "  --sales FILE       what has sold, as JSON, so as to lose the fewest sales"
  })
}

test "a run that's refused for naming one new file twice doesn't create it" with scenarios {
  with_tool(() => {
    expect run_command("tea.json --out x --report {each("x", "./x")}")
      == refused(2, "--out and --report are the same file")
    expect run_command("x") == refused(2, `"x": no such file or folder`)
  })
}

test "no menu is written if its report can't be" with scenarios {
  with_tool(() => {
    expect run_command("tea.json -o new.json -r missing/report.txt").exit_code == 3
    expect read_file("new.json") is none

    run = run_command("tea.json --report missing/report.txt")
    expect run.exit_code == 3 and run.stdout == "" and run.stderr.contains("can't write the report")
  })
}

test "whatever fails, the new menu is saved whole or not at all" with scenarios {
  with_tool(() => check_all_or_nothing("tea.json -o new.json"))
}

test "the family restaurant's menu converts without loss" with scenarios {
  with_tool(() => {
    write_file("family.json", family)
    run = run_command("family.json")
    expect run.stderr.lines() == [
      "Pizza: 3 listings, 120 orders, none lost",
      "Burger: 1 listing, 16 orders, none lost",
      "Lemonade: 1 listing, 1 order, none lost",
      "3 dishes became 5 listings. No orders were lost.",
    ]

    listings = json.parse(run.stdout).at("listings").tree()
    expect listings.root().item(2).at("name").text() == "Pizza (Large)"
    expect listings.root().item(3).at("description").text() == "Beef in a toasted bun"
    expect listings.root().item(3).at("groups").item(1).json()
      == `{"name":"Extras","min":0,"max":2,"options":[`
        + `{"name":"Bacon","price":1.50,"allergens":[],"choices":["Extras > Bacon"]},`
        + `{"name":"Cheddar","price":1.00,"allergens":["milk"],"choices":["Extras > Cheddar"]}]}`
    expect listings.root().item(3).at("groups").item(0).at("options").item(1).json()
      == `{"name":"Salad (Dressing: Ranch)","price":1.00,"allergens":["celery","milk","egg"],`
        + `"choices":["Side > Salad","Side > Salad > Dressing > Ranch"]}`
  })
}

test "a tight limit on the family restaurant's menu is reported" with scenarios {
  with_tool(() => {
    write_file("family.json", family)
    expect run_command("family.json --max-options 3").stderr.lines()[0]
      == "Pizza: 6 listings, 120 orders, none lost"
    expect run_command("family.json --max-options 3 --max-listings 3").stderr.lines()[..3] == [
      "Pizza: 3 listings, 24 of 120 orders can no longer be placed",
      "  Pizza (Small) loses 6 orders:",
      "    - any with more than 1 of these from Toppings: Ham, Anchovies",
    ]
  })
}

const family_sales: [u8] = embed "../examples/sales.json"

test "the family restaurant's sales are reported as the README shows" with scenarios {
  with_tool(() => {
    write_file("family.json", family)
    write_file("sales.json", family_sales)
    run = run_command("family.json --sales sales.json --max-options 3 --max-listings 1")
    expect run.exit_code == 0
    expect run.stderr.lines().last_items(13) == [
      "  Sales: 77, none lost",
      "Burger: 1 listing, 4 of 16 orders can no longer be placed",
      "  No longer offered at all: Side > Salad > Dressing > Vinaigrette",
      "  Burger loses 4 orders:",
      `    - any with 1 removed combination for "Side":`,
      "        Salad (Dressing: Vinaigrette)",
      "  Sales: 2 of 59 lost, worth 25.00",
      "    - 2 sold: Side > Salad > Dressing > Vinaigrette",
      "Lemonade: 1 listing, 1 order, none lost",
      "  Sales: 60, none lost",
      "3 dishes became 3 listings. 2 dishes lost orders.",
      `Skipped sales entry 8: no dish "Calzone"`,
      "All sales: 2 of 196 lost, worth 25.00",
    ]
  })
}

const cafe = `
  {"dishes": [
    {"name": "Tea", "price": 2, "groups": [{"name": "Leaf", "min": 1, "max": 1, "options": [
      {"name": "Black"}, {"name": "Green"}, {"name": "Mint", "price": 0.5},
      {"name": "Chai", "price": 1}, {"name": "Rooibos"}]}]},
    {"name": "Lemonade", "price": 3},
    {"name": "Soup", "price": 4, "groups": [
      {"name": "Bread", "min": 0, "max": 1, "options": [{"name": "Roll", "price": 0.5}]}]}]}
  `

const cafe_sales = `
  {"sales": [
    {"dish": "Tea", "choices": ["Leaf > Rooibos"], "count": 2},
    {"dish": "Calzone", "choices": ["Size > Huge"], "count": 50},
    {"dish": "Tea", "choices": ["Leaf > Black", "Leaf > Oolong"], "count": 4},
    {"dish": "Tea", "choices": ["Leaf > Mint"], "count": 2},
    {"dish": "Tea", "choices": ["Leaf > Black", "Leaf > Chai"], "count": 90},
    {"dish": "Tea", "choices": ["Leaf > Black"], "count": 9},
    {"dish": "Tea", "choices": ["Leaf > Green"], "count": 8},
    {"dish": "Tea", "choices": ["Leaf > Chai"]},
    {"dish": "Soup", "choices": [], "count": 5},
    {"dish": "Tea"}]}
  `

test "a report has lost, kept and skipped sales, and nothing on a dish with none" with scenarios {
  with_tool(() => {
    write_file("cafe.json", cafe)
    write_file("sales.json", cafe_sales)
    limits = "--max-options 2 --max-listings 1 --max-reported 1"
    run = run_command("cafe.json --sales sales.json {limits}")
    expect run.exit_code == 0
    expect run.stderr.lines() == [
      "Tea: 1 listing, 3 of 5 orders can no longer be placed",
      "  No longer offered at all: Leaf > Mint",
      "  No longer offered at all: Leaf > Chai",
      "  No longer offered at all: Leaf > Rooibos",
      "  Tea loses 3 orders:",
      "    - any with Leaf > Mint",
      "    - any with Leaf > Chai",
      "    - any with Leaf > Rooibos",
      "  Sales: 5 of 22 lost, worth 12.00",
      "    - 2 sold: Leaf > Rooibos",
      "    - and 2 more",
      "Lemonade: 1 listing, 1 order, none lost",
      "Soup: 1 listing, 2 orders, none lost",
      "  Sales: 5, none lost",
      "3 dishes became 3 listings. 1 dish lost orders.",
      `Skipped sales entry 2: no dish "Calzone"`,
      `Skipped sales entry 3: no choice "Leaf > Oolong"`,
      "Skipped sales entry 5: the old menu doesn't allow it",
      "Skipped sales entry 10: the old menu doesn't allow it",
      "All sales: 5 of 27 lost, worth 12.00",
    ]
  })
}
