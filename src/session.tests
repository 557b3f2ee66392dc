// Lets a test speak the protocol to a State, with no server.
import ./commands
import ./polls
import ./protocol
import ./state { State }

// Returns the reply, without a refusal's explanation. The server discards a refused command's
// edits. This doesn't, so a test would see them.
pub fn ask(edit state: State, line: Str) -> Text {
  respond(edit state, line) catch reason { "ERR {reason.word()}" }
}

// Returns the State that these commands leave, all of which have to be accepted.
pub fn after(lines: [Str]) -> State {
  var state = State()
  for line in lines {
    reply = ask(edit state, line)
    if not reply.starts_with("OK") { panic("{line} gave {reply}") }
  }

  state
}

fn respond(edit state: State, line: Str) -> Text {
  match protocol.parse(line) {
    :poll(poll) => polls.answer(state, poll)
    :command(command) => commands.run(edit state, command)
  }
}
