// Answers the requests that change nothing. Clients number the lanes from 1.
import ./bank { Bank }
import ./protocol { Poll }
import ./state { State }

pub fn answer(state: State, poll: Poll) -> Text {
  match poll {
    :lanes => listing(lane_lines(state.bank))
  }
}

// A listing says how many lines follow it.
fn listing(lines: [Text]) -> Text {
  var reply = "OK {lines.size}"
  for line in lines { reply.add("\n{line}") }
  reply
}

fn lane_lines(bank: Bank) -> List<Text> {
  var lines = List<Text>()
  for lane, bodies in bank.lanes {
    lines.push("lane={lane + 1} bodies={bodies.map(body => body.id).join(",")}")
  }

  lines
}
