// What an analyst commits to before an experiment begins. Each range is part of a type, so it's
// checked once, where the value is read from a request or from the disk.
import time

pub const max_sample = 1_000_000
pub const max_shops = 50

pub table Design | letter: Str {
  a              | "A"
  b              | "B"
}

pub type Name = Text where is_identifier(it)
pub type Weight = Int where 1 <= it <= 1_000
pub type SampleSize = Int where 1 <= it <= max_sample
pub type Window = Duration where it > 0s
pub type Grace = Duration where it >= 0s

// They're in byte order, and none is there twice.
pub type Shops = List<Name>
  where it.size <= max_shops and every i in 1..it.size { it[i - 1] < it[i] }

// A shop's position among its plan's shops. If the plan names none, every shop is number 0.
pub type ShopNumber = u8 where it < max_shops

// The planned proportions of the two groups, such as 50 to 50 or 2 to 1.
pub data Split { a: Weight, b: Weight }

pub data Plan {
  split: Split,
  sample: SampleSize,  // The number of shoppers in both groups together.
  window: Window,      // How long after exposure an order still counts.
  grace: Grace,        // How long to wait for events that are still on their way.
  shops: Shops = [],   // If there are none, any shop may send events, and none is waited for.
}

// Writes the plan as the PLAN command takes it.
pub fn Plan.settings(self) -> Text {
  window = time.format_duration(@window)
  grace = time.format_duration(@grace)
  shops = if @shops.is_empty() { "" } else { " shops={@shops.join(",")}" }
  "split={@split.a}/{@split.b} sample={@sample} window={window} grace={grace}{shops}"
}

pub fn Plan.number_of(self, shop: Str) -> ShopNumber? {
  claim (result is not none) == @shops.any(name => name == shop)
  claim if result is some(number) { number < @shops.size and @shops[number] == shop }

  u8(try @shops.find_where(name => name == shop))
}

pub fn is_identifier(text: Str) -> Bool {
  1 <= text.size <= 64
    and text.bytes.all(c => c is 'a'..='z' | 'A'..='Z' | '0'..='9' | '-' | '_' | '.')
}
