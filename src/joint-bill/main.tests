// These tests run the real main on a simulated machine.
import json
import server/scenarios { CommandResult, run_command }
import ../../tests/helpers { case_of, company, promise }

const example: Str = embed "../../examples/warehouse-fire.json"
const report_text: Str = embed "../../examples/warehouse-fire.txt"

fn with_tool(scene: fn()) {
  scenarios.run(main, autostart: false, files: [("case.json", example)], scene)
}

test "a case is read from a file or from standard input" with scenarios {
  with_tool(() => {
    expect run_command("case.json") == CommandResult { stdout: report_text }
    expect run_command("-", input: example) == run_command("case.json")
  })
}

test "--json prints the library's outcome" with scenarios {
  with_tool(() => {
    printed = run_command("--json case.json").stdout
    expect json.decode<joint_bill.Outcome>(printed) == joint_bill.divide(cases.from_json(example))
  })
}

test "a mistake in the case exits with 1, and says what it is" with scenarios {
  with_tool(() => {
    expect run_command("-", input: example.replace(`"fault": 35`, `"fault": 30`)) == CommandResult {
      exit_code: 1,
      stderr: "joint-bill: the fault percentages total 95%, not 100%\n",
    }

    expect run_command("-", input: example.replace(`"fault": 35`, `"fault": 135`))
      == CommandResult {
        exit_code: 1,
        stderr: "joint-bill: \"companies[0].fault\": must be 0 to 100\n",
      }
  })
}

fn with_claimant_fault(fault: Int) -> Text {
  example.replace(`"rules":`, "\"claimant_fault\": {fault}, \"rules\":")
}

test "a claimant's fault that doesn't fit exits with 1, and 0 changes nothing" with scenarios {
  with_tool(() => {
    expect run_command("-", input: with_claimant_fault(10)) == CommandResult {
      exit_code: 1,
      stderr: "joint-bill: the fault percentages total 110%, not 100%\n",
    }

    expect run_command("-", input: with_claimant_fault(-1)) == CommandResult {
      exit_code: 1,
      stderr: "joint-bill: \"claimant_fault\": must be 0 to 100\n",
    }

    expect run_command("-", input: with_claimant_fault(0)) == CommandResult { stdout: report_text }
  })
}

test "a circular indemnity for one bill exits with 1, and so does an unknown bill" with scenarios {
  with_tool(() => {
    input = example.replace(`"priority": 4`, `"priority": 4, "applies_to": "defense_costs"`)
    expect run_command("-", input: input) == CommandResult {
      exit_code: 1,
      stderr: "joint-bill: Ember's indemnity to Acme is on a circle, "
        + "so it can't have a retention or apply to one bill only\n",
    }

    unknown = run_command("-", input: input.replace(`: "defense_costs"`, `: "costs"`))
    expect unknown.exit_code == 1 and unknown.stderr.contains("indemnities[3].applies_to")
  })
}

test "a company's indemnity to itself exits with 1 if it has a retention" with scenarios {
  var case = case_of(1_000, [company("Maker", 100)])
  promise(edit case, "Maker", covers: "Maker", retention: 100)
  with_tool(() => {
    expect run_command("-", input: json.encode(case)) == CommandResult {
      exit_code: 1,
      stderr: "joint-bill: Maker's indemnity to Maker is on a circle, "
        + "so it can't have a retention or apply to one bill only\n",
    }
  })
}

test "a missing file exits with 2" with scenarios {
  with_tool(() => {
    expect run_command("x")
      == CommandResult { exit_code: 2, stderr: "joint-bill: \"x\": no such file or folder\n" }
  })
}

// Changes one byte of the example, or cuts it off there.
test "a damaged case is refused or divided, and never crashes" (position: u16, new_byte: u8?) {
  var source = copy example.bytes
  at = Int(position) % source.size
  if new_byte is some(byte) { source[at] = byte } else { source.truncate(at) }
  report = report_for(source, is_json: false) catch _ { return }
  expect report.contains("Where the total goes")
}
