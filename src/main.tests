// These tests run the real main on a simulated machine.
import server/scenarios { CommandResult, run_command, write_file }

const gears = """
  mesh,driver,driver_teeth,driven,driven_teeth
  first,input,23,counter,41
  second,counter,19,output,37
  """

fn with_tool(scene: fn()) {
  scenarios.run(main, autostart: false, files: [("gears", gears)], scene)
}

fn refusal(exit_code: Int, message: Str) -> CommandResult {
  CommandResult { exit_code, stderr: "ordertrack: {message}\n" }
}

test "orders lists exact ratios" with scenarios {
  with_tool(() => {
    expect run_command("orders gears") == CommandResult {
      stdout: """
        Shafts and meshes, for each turn of input
          shaft     ratio  exactly
          input    1.0000  1
          counter  0.5610  23/41
          output   0.2881  437/1517

          mesh    gears                       order  exactly
          first   input 23T : counter 41T   23.0000  23
          second  counter 19T : output 37T  10.6585  437/41

        """,
    }
  })
}

test "a bad gear list is refused with its name" with scenarios {
  with_tool(() => {
    expect run_command("orders absent") == refusal(2, "\"absent\": no such file or folder")
    expect run_command("orders gears --tach-shaft axle")
      == refusal(1, "gears: no gear is on a shaft named axle")
    write_file("bad", gears.replace("19", "0"))
    expect run_command("orders bad")
      == refusal(1, "bad: driver_teeth: must be 1 to 1000000000000000, on line 3")
  })
}

test "orders says which sources a window can't resolve" with scenarios {
  with_tool(() => {
    write_file("close", gears.replace("19", "20"))
    expect not run_command("orders close").stdout.contains("Too close")
    expect run_command("orders close --window 8").stdout.ends_with("""

      Too close to tell apart in a window of 8 revolutions
        second x2 + first: orders 920/41, 23

      """)
  })
}
