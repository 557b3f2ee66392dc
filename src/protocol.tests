expect parse("ARRIVE A options=tow,sunroof,tow due=9")
  == :command(:arrive(Arrival { id: "A", options: ["sunroof", "tow"], due_in: 9 }))

expect parse(" ARRIVE\tA  held options= ") == :command(:arrive(Arrival { id: "A", is_held: true }))
expect parse("arrive A") fails :unknown

test "malformed arguments are refused" {
  line = each(
    "ARRIVE",
    "ARRIVE a,b",
    "ARRIVE {"x".repeat(33)}",
    "ARRIVE A sunroof",
    "ARRIVE A due=0",
    "ARRIVE A held=no",
    "ARRIVE A options=a,,b",
    "ARRIVE A options=a options=b",
    "ARRIVE A options={List.filled_by(17, n => "o{n}").join(",")}",
    "LANES 1",
    "FORCE A",
    "FORCE A ann",
    "FORCE A ann {"x".repeat(201)}",
    "FORCE A ann clear {Char(27)}[2J",
    "TICK 0",
    "TICK 1 2",
    "TICK 1000001",
    "LAYOUT 6 8 3",
    "LAYOUT 0 8 3 5",
    "LAYOUT 6 33 3 5",
    "LAYOUT 6 8 0 5",
    "LAYOUT 1 1 1 1 0",
    "LAYOUT 1 1 1 1 33",
    "LAYOUT 1 1 1 1 1 1",
    "TRIP",
    "TRIP 0",
    "TRIP 1000001",
    "TRIP -1",
    "TRIP x",
    "TRIP 2 3",
    "BAY 1",
    "PULL",
    "PULL A B",
    "REJOIN",
    "REJOIN A 1",
    "SCRAP A",
    "SCRAP A ann",
    "SCRAP A ann {"x".repeat(201)}",
    "SCRAP A ann clear {Char(27)}[2J",
    "SCRAPS x",
    "SCRAPS -1",
    "LIMIT sunroof",
    "LIMIT sunroof 1/3 1/4",
    "LIMIT sunroof 3",
    "LIMIT sunroof 0/3",
    "LIMIT sunroof 3/1",
    "LIMIT sunroof 1/101",
    "SENT -1",
    "SENT 99999999999999999999",
    "CHANGES x",
    "CHANGES -1",
    "CHANGES 1 2",
    "CHANGES 99999999999999999999",
  )
  expect parse(line) fails :syntax
}

// The commands and the polls, as README.md's tables list them.
const verbs: List<Text> = [
  "ARRIVE", "DEPART", "FORCE", "TICK", "HOLD", "RELEASE", "PULL", "REJOIN", "SCRAP", "LIMIT",
  "UNLIMIT", "LAYOUT", "TRIP", "STATUS", "WHERE", "LANES", "BAY", "OVERDUE", "LIMITS", "SENT",
  "ORDERS", "CHANGES", "SCRAPS",
]

test "no line makes the parser panic" (line: List<u8>, words: List<Text>) {
  _ = parse(line) catch _ {}
  for verb in verbs {
    _ = parse("{verb} {words.join(" ")}") catch _ {}
  }
}

// ERR unknown closes the connection, so it's only for a line that isn't of this protocol.
test "a line is unknown just if its first word isn't a command" (rest: List<u8>) {
  for verb in verbs {
    expect not is_unknown(concat([verb, " ", rest]))
    expect is_unknown(concat([verb.lower_ascii(), " ", rest]))
    expect is_unknown(concat([verb, [u8(0xff)], rest]))
  }
}

fn is_unknown(line: [u8]) -> Bool {
  _ = parse(line) catch reason { return reason is :unknown }
  false
}
