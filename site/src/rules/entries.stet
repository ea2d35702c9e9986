// The numbers that people type. A field that's tied to a number's type only says "This isn't
// valid", so they're read from text here.
import unicode
import ./catalog { Watts }
import ./equipment { Count }
import ./ground { CanopySide, FieldSide }
import ./quote { Hours, Naira }
import ./stock { Length, Lengths }

pub table Limits | least: Int | most: Int {
  watts          | 1          | 20_000
  count          | 1          | 50
  canopy_side    | 2          | 30
  field_side     | 30         | 200
  stock_length   | 5          | 200
  hours          | 1          | 24
  naira          | 0          | 100_000_000
}

pub fn Limits.allow(self, number: Int) -> Bool { @least <= number <= @most }

// The range that someone is told is just what the plan can hold.
claim every number: Int {
  Limits.watts.allow(number) == (Watts.of(number) is not none)
    and Limits.count.allow(number) == (Count.of(number) is not none)
    and Limits.canopy_side.allow(number) == (CanopySide.of(number) is not none)
    and Limits.field_side.allow(number) == (FieldSide.of(number) is not none)
    and Limits.stock_length.allow(number) == (Length.of(number) is not none)
    and Limits.hours.allow(number) == (Hours.of(number) is not none)
    and Limits.naira.allow(number) == (Naira.of(number) is not none)
}

pub fn Limits.read(self, typed: Str) -> Int? {
  claim if result is some(number) { @allow(number) }

  number = try whole_number(typed)
  if @allow(number) { number } else { none }
}

pub fn Limits.refusal(self, label: Str) -> Text {
  "{label} takes a whole number from {@least.with_commas()} to {@most.with_commas()}."
}

// Commas or spaces come between them. They're kept from the shortest up, and each just once.
pub fn read_lengths(typed: Str) -> Lengths? {
  var lengths = List<Length>()
  spaced = unicode.trim(typed).replace(",", " ")
  for word in spaced.words() {
    length: Length = try Limits.stock_length.read(word)
    if not lengths.has(length) { lengths.push(length) }
  }

  Lengths.of(lengths.sorted())
}

pub const lengths_refusal = "Stock lengths takes up to {stock.most_lengths} whole numbers from {Limits.stock_length.least} to {Limits.stock_length.most}, such as 10, 25, 50."

// It may be in any script's digits, and have a comma between its thousands.
fn whole_number(typed: Str) -> Int? {
  var text = ""
  for char in unicode.trim(typed).chars {
    text.add(unicode.digit_value(char).map(it => "{it}") else "{char}")
  }

  number = try text.replace(",", "").to_int()
  if text.has(',') and text != number.with_commas() { none } else { number }
}

test whole_number {
  " 1500 "               => 1500
  "1,500"                => 1500
  "١٥"                   => 15
  "1,5"                  => none
  "1.5"                  => none
  "99999999999999999999" => none
}

test read_lengths {
  "50, 10 25,10"          => [10, 25, 50]
  "5,200"                 => [5, 200]
  " "                     => []
  "5 6 7 8 9 10 11 12 5"  => [5, 6, 7, 8, 9, 10, 11, 12]
  "5 6 7 8 9 10 11 12 13" => none
  "10, 4"                 => none
  "201"                   => none
  "12.5"                  => none
  "10, long"              => none
}
