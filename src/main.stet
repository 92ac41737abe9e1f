// Wrapped at Every Border: reads a command from each line, and prints the reply.
import cli
import io
import ./command { parse }
import ./game { Game }
import ./help
import ./mailbag

// No existing file is ever changed, since the only call that writes needs the name to be free.
claim never uses files except [io.stat, io.read, io.stdin, io.Reader.read_line, io.save_new]

// No file can fill the memory, since the only call that reads one by its name stops at the limit.
claim before io.read(_, max_bytes) { max_bytes <= 50_000_000 }

// A route puzzle: deliver a gift with no wrappers left. Type "help" once it has started.
data Options {
  puzzle: Int?,     // start at this puzzle, and not the first
  load: cli.File?,  // start at the puzzle in this file
} where puzzle is none or load is none, "--load can't accompany a puzzle number"

Options is cli.Cli { puzzle as "PUZZLE", load as "--load FILE" }

fn play(take game: Game) {
  // The game gets only the command that was just read, and its reply is printed as it is.
  claim before Game.respond(_, given) { last parse(_, _) returned parsed and parsed == given }

  claim after Game.respond(_, _) returned reply {
    any Console.print(printed) returned _ { printed == reply + "\n" }
  }

  Console.print("{help.welcome}\n\n{game.introduction()}\n")
  var input = io.stdin()
  while input.read_line() is some(line) {
    command = parse(line, game.trip.atlas.legend) catch e {
      Console.print("{e.message}\n")
      continue
    }

    Console.print("{game.respond(command)}\n")
    if command is :quit { return }
  }
}

fn main() -> u8 {
  options = cli.read<Options>("wrapped") catch e { return cli.report(e) }
  first = if options.load is some(file) {
    Game.loaded(file.text()) catch refused {
      io.print_error(refused.message)
      return 2
    }
  } else {
    Game.numbered(options.puzzle else 1) else return cli.report(
      cli.invalid("wrapped", "the puzzles go from 1 to {mailbag.puzzles.size}")
    )
  }

  play(first) catch e { return io.report(1, "wrapped: {e}") }
  0
}
