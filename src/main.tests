// These tests run the real main on a simulated machine.
import server/scenarios { CommandResult, check_concurrent, run_command, write_file }
import ./samples

pub fn with_tool(scene: fn()) { scenarios.run(main, autostart: false, scene) }

test "plays to the end of its input, past lines that it can't read" with scenarios {
  with_tool(() => {
    run = run_command("", input: "b\r\nwhat\nc d")
    expect run.exit_code == 0 and run.stderr == ""
    expect run.stdout.contains("No country or command is called \"what\".")
    expect run.stdout.contains("Delivered, bare, in 3 crossings!")
  })
}

test "reads nothing after quit" with scenarios {
  with_tool(() => expect run_command("", input: "quit\nb\n").stdout.ends_with("Goodbye!\n\n"))
}

test "the command line may choose the first puzzle" with scenarios {
  with_tool(() => {
    expect run_command("3").stdout.contains("== Puzzle 3:")
    for arguments in ["0", "9", "-9223372036854775808", "x"] {
      run = run_command(arguments)
      expect run.exit_code == 2 and run.stdout == ""
    }
  })
}

const stroll = "title: A Stroll\nfrom: Ash\nto: Elm\nAsh -> Elm waves it through\n"

test "an unknown puzzle number says which there are, and plays nothing" with scenarios {
  with_tool(() => {
    run = run_command("9", input: "hint\n")
    expect run.exit_code == 2 and run.stdout == ""
    expect run.stderr.contains("the puzzles go from 1 to 8")
  })
}

test "the command line may name a puzzle file, but not with a number" with scenarios {
  with_tool(() => {
    write_file("Stroll.txt", stroll)
    run = run_command("--load Stroll.txt", input: "e\n")
    expect run.exit_code == 0 and run.stderr == ""
    expect run.stdout.starts_with("{help.welcome}\n\n== Loaded: A Stroll ==\n")
    expect run.stdout.contains("Delivered, bare, in 1 crossing!")
    for arguments in ["1 --load Stroll.txt", "--load Stroll.txt 2", "--load"] {
      refused = run_command(arguments)
      expect refused.exit_code == 2 and refused.stdout == ""
    }
  })
}

test "a refused --load says why on standard error, and plays nothing" with scenarios {
  with_tool(() => {
    expect run_command("--load a.txt", input: "hint\n")
      == CommandResult { exit_code: 2, stderr: "Can't load a.txt: it can't be read.\n" }
    write_file("a.txt", samples.odd_and_even)
    expect run_command("--load a.txt", input: "hint\n")
      == CommandResult { exit_code: 2, stderr: "Can't load a.txt: no bare delivery exists.\n" }
  })
}

test "of two games that export to one name at once, just one writes it" with scenarios {
  with_tool(() => {
    export = "export a.txt\n"
    check_concurrent("1", "2", first_input: export, second_input: export)
  })
}

test "prints each reply once and in order, and a misread line moves nothing" with scenarios {
  with_tool(() => {
    run = run_command("", input: "b\nc atlantis\nlayers\nhint\nc d\n")
    expect run.stdout.cut_text("bound for Doily:\n  Bobbin  adds oilcloth\n\n").1 == """
      The border into Bobbin adds oilcloth.
          oilcloth > GIFT (1 layer)
      From Bobbin, bound for Doily:
        Cruet  waves it through
        Doily  waves it through

      No country or command is called "atlantis". Try "help".

          oilcloth > GIFT (1 layer)

      Hint: go to Cruet. The shortest delivery from here takes 2 crossings.

      The border into Cruet waves it through.
          oilcloth > GIFT (1 layer)
      The border into Doily takes off oilcloth.
          GIFT (bare)
      Delivered, bare, in 3 crossings! Nobody could do it in fewer.
      Type "next" for another parcel.


      """
  })
}

test "a long route on one line is followed to its end" with scenarios {
  with_tool(() => {
    // The cuckoo clock starts in 2 layers. A northern lap adds 3, and a southern lap takes off 4.
    route = "Bobbin Cruet Ambry ".repeat(202) + "d " + "e,f,g,d,".repeat(152)
    expect run_command("4", input: route).stdout.contains("Delivered, bare, in 1,215 crossings!")
  })
}
