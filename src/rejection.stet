// Why a request was refused. The client gets "ERR", the case's word and its explanation.

pub table Rejection | explanation: Str {
  unknown           | "there is no such command"
  syntax            | "an argument is missing, malformed or out of range"
  duplicate         | "a body with that id has already entered"
  full              | "there is no room for another body"
  missing           | "no body with that id has entered"
  left              | "that body has already gone to assembly"
  scrapped          | "that body has been scrapped"
  place             | "that body is in the wrong place for this command"
  held              | "that body is on quality hold"
  pending           | "an order for another body is standing"
  spacing           | "that body would break a spacing limit"
  unlimited         | "that option has no limit"
  many              | "there is no room for another limit"
  occupied          | "the layout can change only while the bank is empty"
  bay_occupied      | "the layout can change only while the repair bay is empty"
  spent             | "there is no room for another record, so start with a new data folder"
}

pub fn Rejection.word(self) -> Str {
  if self is :bay_occupied { "occupied" } else { @name }
}
