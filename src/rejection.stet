// Why a request was refused. The client gets "ERR", the word and the explanation. README.md lists
// the words, with the three that src/talk.stet sends when it closes a connection.

pub table Rejection | explanation: Str                                     | word: Str = name {
  unknown           | "there is no such command"
  syntax            | "an argument is missing, malformed or out of range"
  duplicate         | "a body with that id has already entered"
  full              | "there is no room for another body"
  missing           | "no body with that id has entered"
  left              | "that body has already gone to assembly"
  scrapped          | "that body has been scrapped"
  place             | "that body is in the wrong place for this command"
  held              | "that body is on quality hold"
  pending           | "an order for another body is standing"
  unlimited         | "that option has no limit"
  many              | "there is no room for another limit"
  bank_occupied     | "the layout can change only while the bank is empty" | "occupied"
  bay_occupied      | "the layout can change only while the repair bay is empty" | "occupied"
  spent             | "there is no room for another record, so start with a new data folder"

  // The Bank's check on the planner. No client sees it, since DEPART picks only a body that may go.
  spacing           | "that body would break a spacing limit"
}
