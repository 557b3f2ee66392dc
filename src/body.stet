// A painted car body.

pub const max_name_size = 32
pub const max_options = 16

// Names have no spaces, commas or equals signs, so they can go in a reply as they are.
pub type Name = Text where is_name(it)
pub type BodyId = Name
pub type OptionName = Name
pub type OptionList = List<OptionName> where it.size <= max_options

pub data Body {
  id: BodyId,
  options: OptionList,
  due: Int,  // The last cycle in which it can go to assembly on time.
}

pub fn Body.is_overdue_at(self, cycle: Int) -> Bool { cycle > @due }

fn is_name(text: Str) -> Bool {
  1 <= text.size <= max_name_size
    and text.bytes.all(c => c is 'a'..='z' | 'A'..='Z' | '0'..='9' | '-' | '_' | '.')
}
