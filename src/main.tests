// Tests that the command reads a column and prints its report. The files in command/ test the rest
// of what it does.
import json
import server/scenarios { CommandResult, run_command }
import ./command/helpers { example, golden, run_column, run_with, slab }

// Runs the scene on a simulated machine that has the real main.
pub fn with_tool(scene: fn()) { scenarios.run(main, autostart: false, scene) }

test "a column is read from standard input, and its equilibrium is printed" with scenarios {
  with_tool(() => {
    expect run_column(slab) == CommandResult { stdout: golden("slab.txt") }
  })
}

test "a column with no convection says so" with scenarios {
  with_tool(() => {
    printed = run_with(slab, `"convection": "off"`).stdout
    expect printed.contains("Top of convection   none rises from the surface\n")
    expect printed.contains("Convecting regions  none\n")
  })
}

test "a column that convects aloft and from the surface lists both regions" with scenarios {
  with_tool(() => {
    scenarios.write_file("column.json", golden("two_regions.json"))
    expect run_command("column.json") == CommandResult { stdout: golden("two_regions.txt") }
  })
}

test "the example is read from a file, and its response is printed" with scenarios {
  with_tool(() => {
    scenarios.write_file("earth.json", example("earth.json"))
    expect run_command("earth.json") == CommandResult { stdout: golden("earth.txt") }
  })
}

test "the example reaches a tolerance of 1e-10" with scenarios {
  with_tool(() => {
    strict = run_with(example("earth.json"), `"tolerance_w_m2": 1e-10`)
    expect strict.stderr == ""
    expect strict.stdout == golden("earth.txt").replace("within 0.001", "within 1e-10")
  })
}

test "--json gives every number in full" with scenarios {
  with_tool(() => {
    earth = example("earth.json")
    printed = run_command("--json", input: earth).stdout
    expect json.decode_strict<Report>(printed) == Report(experiment.run(input.parse(earth)))

    plain = run_command("--json", input: slab).stdout
    expect plain.contains(`"response": null`) and plain.contains(`"label": "convective"`)
  })
}
