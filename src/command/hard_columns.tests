// Columns that have an equilibrium, but take a hard way to it.
import server/scenarios { CommandResult }
import ../main { with_tool }
import ./helpers { golden, refusal, run_column, run_with, steam_warning, with_fields }

test "a change that takes a layer just out of pure steam gets both profiles" with scenarios {
  with_tool(() => {
    column = golden("settling/halved_haze.json")
    expect run_column(column)
      == CommandResult { stdout: golden("settling/halved_haze.txt"), stderr: steam_warning(1) }
    for fields in [
      `"change": {"absorber": "haze", "factor": 0.46}, "convection": "off"`,
      `"change": {"absorber": "haze", "factor": 0.61}, "convection": "moist"`,
    ] {
      expect run_with(column, fields).exit_code == 0
    }
  })
}

test "a change keeps to its branch at 343 K, though from cold it would reach 306 K" with scenarios {
  with_tool(() => {
    expect run_column(golden("settling/two_branches.json"))
      == CommandResult { stdout: golden("settling/two_branches.txt") }
  })
}

test "a column is judged where it settles, though its surface passes 20 K on the way"
    with scenarios {
  with_tool(() => {
    column = golden("settling/smoky.json")
    expect run_column(column) == CommandResult { stdout: golden("settling/smoky.txt") }

    // With half the sunlight, the surface settles at 90.0 K.
    dim = with_fields(column, `"sunlight_w_m2": 50`)
    expect run_column(dim)
      == refusal(1, "no equilibrium: temperatures go out of range: the surface falls below 100 K")
    expect run_with(dim, `"temperature_range_k": {"low": 80}`).stdout
      .contains("Surface             90.0")
  })
}

test "a haze that passes 2000 K before vapor comes to shade it settles in range" with scenarios {
  with_tool(() => {
    expect run_column(golden("settling/shaded.json"))
      == CommandResult { stdout: golden("settling/shaded.txt") }
  })
}
