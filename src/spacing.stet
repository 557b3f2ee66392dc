// Spacing limits, such as one sunroof in any three cars.
import ./body { Body, OptionName }

pub const max_window = 100

pub type CarCount = Int where 1 <= it <= max_window

// At most `most` of any `window` cars in a row may have the option.
pub data Limit { option: OptionName, most: CarCount, window: CarCount }

// Returns whether sending `body` after the cars in `recent` would break the limit. A body without
// the option never does, even if an order has put the line over the limit.
pub fn Limit.is_broken_by(self, body: Body, recent: [Body]) -> Bool {
  body.options.has(@option) and @is_used_up(recent)
}

// Returns whether the next car has to be without the option.
pub fn Limit.is_used_up(self, recent: [Body]) -> Bool {
  recent.last_items(@window - 1).count(car => car.options.has(@option)) >= @most
}

pub fn Limit.ratio(self) -> Text { "{@most}/{@window}" }

pub fn describe(limits: [Limit]) -> Text {
  limits.map(limit => "{limit.option}:{limit.ratio()}").join(",")
}
