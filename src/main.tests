// These tests run the real main on a simulated machine.
import server/scenarios { run_command }

fn with_tool(scene: fn()) { scenarios.run(main, autostart: false, scene) }

test "plays to the end of its input, past lines that it can't read" with scenarios {
  with_tool(() => {
    run = run_command("", input: "b\r\nwhat\nc d")
    expect run.exit_code == 0 and run.stderr == ""
    expect run.stdout.contains("No country or command is called \"what\".")
    expect run.stdout.contains("Delivered, bare, in 3 crossings!")
  })
}

test "reads nothing after quit" with scenarios {
  with_tool(() => expect run_command("", input: "quit\nb\n").stdout.ends_with("Goodbye!\n\n"))
}

test "the command line may choose the first puzzle" with scenarios {
  with_tool(() => {
    expect run_command("3").stdout.contains("== Puzzle 3:")
    for arguments in ["0", "9", "-9223372036854775808", "x"] {
      run = run_command(arguments)
      expect run.exit_code == 2 and run.stdout == ""
    }
  })
}
