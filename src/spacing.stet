// Spacing limits, such as one sunroof in any three cars.
import ./body { Body, OptionName }

pub const max_window = 100

pub type CarCount = Int where 1 <= it <= max_window

// At most `most` of any `window` cars in a row may have the option.
pub data Limit { option: OptionName, most: CarCount, window: CarCount }

// A limit without its option. It's never reduced, since 2/6 allows two in a row and 1/3 doesn't.
pub data Ratio { most: CarCount, window: CarCount }

pub fn Ratio.text(self) -> Text { "{@most}/{@window}" }

// Returns whether sending `body` after the cars in `recent` would break the limit. A body without
// the option never does, even if an order has put the line over the limit.
pub fn Limit.is_broken_by(self, body: Body, recent: [Body]) -> Bool {
  claim result == breaks(self, body, recent)

  body.options.has(@option) and @is_used_up(recent)
}

// Returns whether the next car has to be without the option.
pub fn Limit.is_used_up(self, recent: [Body]) -> Bool {
  recent.last_items(@window - 1).count(car => car.options.has(@option)) >= @most
}

pub fn Limit.ratio(self) -> Ratio { Ratio { most: @most, window: @window } }

pub fn describe(limits: [Limit]) -> Text {
  limits.map(limit => "{limit.option}:{limit.ratio().text()}").join(",")
}

// ## What the limits mean, for proofs

// How many of the `window` cars that end just before position `end` have the option.
pub spec fn load(limit: Limit, line: [Body], end: Int) -> Int {
  if not 0 <= end <= line.size { return 0 }
  line[max(end - limit.window, 0)..end].count(car => car.options.has(limit.option))
}

// The body has the option, and with it the last `window` cars would have too many.
pub spec fn breaks(limit: Limit, body: Body, line: [Body]) -> Bool {
  body.options.has(limit.option) and load(limit, line + [body], line.size + 1) > limit.most
}

// The part of the assembly line that the Bank keeps.
pub spec fn remembered(line: [Body]) -> [Body] { line[max(line.size - max_window, 0)..] }

// No stretch of `window` cars, anywhere on the line, has too many with the option.
spec fn is_spaced(limit: Limit, line: [Body]) -> Bool {
  every end in 0..=line.size { load(limit, line, end) <= limit.most }
}

// Judging one car at a time, by the remembered cars alone, keeps the whole line within the limit.
// No other proof uses this, but it's what shows that `breaks` means what it should. It counts every
// car, where `state.limit_stays_kept` leaves out those that were sent on an order.
pub proof fn line_stays_spaced(limit: Limit, line: [Body], body: Body) {
  require is_spaced(limit, line), not breaks(limit, body, remembered(line))
  claim is_spaced(limit, line + [body])
}

// So the Bank can forget the older cars as it goes.
pub proof fn forgetting_is_safe(line: [Body], body: Body) {
  claim remembered(remembered(line) + [body]) == remembered(line + [body])
}

// No limit reaches back past the remembered cars.
pub proof fn recent_cars_decide(limit: Limit, line: [Body], body: Body) {
  claim breaks(limit, body, remembered(line)) == breaks(limit, body, line)
}
