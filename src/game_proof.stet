// A rule that spans two commands, and so can't be a claim of `Game.respond`.
part of game

// Trying a route costs nothing: undoing its crossings gives back exactly the game as it was.
// Nothing calls this. It exists to be proved, and `claim result` says that it always returns true.
pub fn detours_leave_no_trace(before: Game, route: [Country]) -> Bool {
  claim result

  var after = before
  _ = after.respond(:go(route))
  made = after.trip.length() - before.trip.length()
  if made > 0 { _ = after.respond(:undo(made)) }
  after == before
}
