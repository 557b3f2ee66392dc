// Lets a test speak the protocol to a State, with no server. main.tests shares some of this.
import ./commands
import ./polls
import ./protocol
import ./state { State }

// Returns the reply, without a refusal's explanation. The server discards a refused command's
// edits. This doesn't, so a test would see them.
pub fn ask(edit state: State, line: Str) -> Text {
  respond(edit state, line) catch reason { "ERR {reason.word}" }
}

// Sends commands that only set the scene for a test. All of them have to be accepted.
pub fn prepare(edit state: State, lines: [Str]) {
  for line in lines { expect_accepted(line, ask(edit state, line)) }
}

// Returns a new State that has been prepared with these commands.
pub fn after(lines: [Str]) -> State {
  var state = State()
  prepare(edit state, lines)
  state
}

pub fn expect_accepted(command: Str, reply: Str) {
  is_accepted = match command.cut(' ').0 {
    "ARRIVE" | "REJOIN" => reply.starts_with("OK lane=")
    "DEPART" | "FORCE" | "TICK" => reply.starts_with("OK cycle=")
    else => reply == "OK"
  }

  if not is_accepted { panic("{command} gave {reply}") }
}

// Z has used up the limit, and A, which may go, is in front of B, which may not.
pub const behind_a_plain_body: [Str] = [
  "LAYOUT 1 2 1 1", "LIMIT x 1/2", "ARRIVE Z options=x", "DEPART", "ARRIVE A", "ARRIVE B options=x",
]

fn respond(edit state: State, line: Str) -> Text {
  match protocol.parse(line) {
    :poll(poll) => polls.answer(state, poll)
    :command(command) => commands.run(edit state, command)
  }
}
