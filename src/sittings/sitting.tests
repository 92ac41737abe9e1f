// Plays a whole sitting through the real main. The files beside this one have the owner's cases, by
// subject. Tests may not read examples.jsonl or ticket.jsonl, which are rewritten between tickets,
// so write each new case out once, in the file for its subject.
import server/scenarios { CommandResult, run_command, write_file }
import ../help
import ../main { with_tool }

// The command line, and the name and text of each file that's there at the start.
pub data Sitting { arguments: Text = "", files: List<(Text, Text)> = [] }

// In a transcript, a line that begins with "> " is typed. The other lines are all that's printed
// after the welcome, word for word.
pub fn Sitting.play(self, transcript: Str) {
  lines = transcript.lines()
  typed = lines.filter_map(line => line.strip_prefix("> ")).join("\n")
  printed = lines.filter(line => not line.starts_with("> ")).join("\n").trim_end()
  with_tool(() => {
    for (name, text) in @files { write_file(name, text) }
    expect run_command(@arguments, input: "{typed}\n")
      == CommandResult { stdout: "{help.welcome}\n\n{printed}\n\n" }
  })
}
