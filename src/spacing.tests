// Reads a row of cars, in which "s" has a sunroof and "-" has nothing.
fn cars(row: Str) -> List<Body> {
  row.bytes.map(c => Body { id: "car", options: if c == 's' { ["sunroof"] } else { [] }, due: 0 })
}

// Returns whether the row's last car breaks the limit.
fn breaks(most: CarCount, window: CarCount, row: Str) -> Bool {
  line = cars(row)
  last = line.size - 1
  Limit { option: "sunroof", most, window }.is_broken_by(line[last], line[..last])
}

expect breaks(1, 3, "ss") and breaks(1, 3, "s-s") and breaks(2, 4, "s-ss")
expect not breaks(1, 3, "s") and not breaks(1, 3, "s--s") and not breaks(2, 4, "s--ss")
expect not breaks(1, 3, "sss-")
expect not breaks(1, 1, "ss") and not breaks(3, 3, "ssss")
