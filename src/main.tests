// These tests run the real main on a simulated machine.
import server/scenarios { CommandResult, run_command }

const two_companies = """
  \{"damages": 100, "companies": [\{"name": "Acme", "fault": 75}, \{"name": "Bolt", "fault": 25}]}
  """

fn with_tool(scene: fn()) {
  scenarios.run(main, autostart: false, files: [("case.json", two_companies)], scene)
}

test "a case is read from a file or from standard input" with scenarios {
  with_tool(() => {
    expect run_command("case.json") == CommandResult { stdout: "Acme 75.00\nBolt 25.00\n" }
    expect run_command("-", input: two_companies) == run_command("case.json")
  })
}

test "a mistake in the case exits with 1, and says what it is" with scenarios {
  with_tool(() => {
    expect run_command("-", input: two_companies.replace("75", "70")) == CommandResult {
      exit_code: 1,
      stderr: "joint-bill: the fault percentages total 95%, not 100%\n",
    }

    expect run_command("-", input: two_companies.replace("75", "175")) == CommandResult {
      exit_code: 1,
      stderr: "joint-bill: \"companies[0].fault\": must be 0 to 100\n",
    }
  })
}

test "a missing file exits with 2" with scenarios {
  with_tool(() => {
    expect run_command("x")
      == CommandResult { exit_code: 2, stderr: "joint-bill: \"x\": no such file or folder\n" }
  })
}
