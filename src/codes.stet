// The hub's postal codes. A code has two digits or capital letters and then three digits, as in
// 04123 or 4A123.

pub const length = 5
pub const count = 36 * 36 * 1000

// A code's position among all codes, in the order of their text, where digits come before letters.
// No two codes share one, so leading zeros and letters are kept.
pub type Code = Int where 0 <= it < count

// The codes from `first` to `last`, including both.
pub data Range { first: Code, last: Code } where first <= last

pub spec fn is_well_formed(text: [u8]) -> Bool {
  text.size == 5
    and (every at in 0..2 { text[at] is '0'..='9' | 'A'..='Z' })
    and (every at in 2..5 { text[at] is '0'..='9' })
}

type Symbol = Int where 0 <= it < 36

fn read_symbol(byte: u8) -> Symbol? {
  match byte {
    '0'..='9' => Int(byte - '0')
    'A'..='Z' => Int(byte - 'A') + 10
    else => none
  }
}

fn write_symbol(symbol: Symbol) -> u8 {
  if symbol < 10 { '0' + u8(symbol) } else { 'A' + u8(symbol - 10) }
}

pub fn parse(text: [u8]) -> Code? {
  claim (result is not none) == is_well_formed(text)

  [a, b, c, d, e] = text else return none
  area = (try read_symbol(a)) * 36 + (try read_symbol(b))
  if not (c.is_digit() and d.is_digit() and e.is_digit()) { return none }
  area * 1000 + Int(c - '0') * 100 + Int(d - '0') * 10 + Int(e - '0')
}

pub fn bytes(code: Code) -> [u8; 5] {
  claim parse(result) == code

  area = code / 1000
  [
    write_symbol(area / 36),
    write_symbol(area % 36),
    write_symbol(code / 100 % 10),
    write_symbol(code / 10 % 10),
    write_symbol(code % 10),
  ]
}

// Two different texts are never taken for the same code.
pub proof fn nothing_is_lost(text: [u8]) {
  claim if parse(text) is some(code) { bytes(code)[..] == text }
}

pub fn text(code: Code) -> Text { bytes(code).utf8() else panic("a code is ASCII") }

pub fn Range.size(self) -> Int { @last - @first + 1 }

// Whether `other` has all of these codes, and more.
pub fn Range.is_inside(self, other: Range) -> Bool {
  other.first <= @first and @last <= other.last and @size() < other.size()
}

pub Range is Shown {
  fn text(self) -> Text {
    if @first == @last { text(@first) } else { "{text(@first)}-{text(@last)}" }
  }
}

// Returns the codes that start with `prefix`, or none if no code does.
pub fn Range.of_prefix(prefix: [u8]) -> Range? {
  if prefix.size > length { return none }
  first = try parse(concat([prefix, "00000".bytes[prefix.size..]]))
  last = try parse(concat([prefix, "ZZ999".bytes[prefix.size..]]))
  Range { first, last }
}

// Reads a prefix such as 4A*, a range such as 30000-4Z999, or a single code.
pub fn Range.parse(text: [u8]) -> Range? {
  if text.strip_suffix("*") is some(prefix) { return Range.of_prefix(prefix) }
  (before, after) = text.cut('-')
  first = try parse(before)
  last = try parse(after else before)
  if first <= last { Range { first, last } } else { none }
}
