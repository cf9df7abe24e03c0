// These tests run the real main on a simulated machine.
import server/scenarios { CommandResult, run_command }

fn with_tool(scene: fn()) { scenarios.run(main, autostart: false, scene) }

fn refusal(exit_code: Int, message: Str) -> CommandResult {
  CommandResult { exit_code, stderr: "column-equilibrium: {message}\n" }
}

test "a column is read from standard input" with scenarios {
  with_tool(() => {
    expect run_command("", input: `{"pressure_edges_hpa": [0, 500, 1000]}`).stdout == "2 layers\n"
  })
}

test "input that can't be used exits with 2" with scenarios {
  with_tool(() => {
    expect run_command("x") == refusal(2, `"x": no such file or folder`)
    expect run_command("", input: `{"pressure_edges_hpa": [0, 500, 500]}`) == refusal(
      2,
      "pressure_edges_hpa: must rise strictly from the top down, but item [2] doesn't",
    )
  })
}
