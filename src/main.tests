// These tests run the real main on a simulated machine.
import server/scenarios { CommandResult, run_command }

const tea = `{"dishes": [{"name": "Tea", "price": 2}]}`

const flat_tea = `
  {
    "listings": [
      {
        "name": "Tea",
        "dish": "Tea",
        "price": 2.00,
        "allergens": [],
        "choices": [],
        "groups": []
      }
    ]
  }
  `

const tea_report =
  "Tea: 1 listing, 1 order, none lost\n1 dish became 1 listing. No orders were lost.\n"

fn with_tool(scene: fn()) {
  scenarios.run(main, autostart: false, files: [("tea.json", tea)], scene)
}

test "a menu is read from a file or from standard input" with scenarios {
  with_tool(() => {
    expect run_command("tea.json") == CommandResult { stdout: flat_tea + "\n", stderr: tea_report }
    expect run_command("-", input: tea) == run_command("tea.json")
  })
}

test "a bad menu exits with 1, and a missing one with 2" with scenarios {
  with_tool(() => {
    expect run_command("-", input: tea.replace("2", "-2")) == CommandResult {
      exit_code: 1,
      stderr: "flatmenu: \"dishes[0].price\": can't be negative\n",
    }

    expect run_command("x")
      == CommandResult { exit_code: 2, stderr: "flatmenu: \"x\": no such file or folder\n" }
  })
}
