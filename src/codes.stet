// The hub's postal codes. A code has two digits or capital letters and then three digits, as in
// 04123 or 4A123.

pub const length = 5
pub const count = 36 * 36 * 1000

// A code's position among all codes, in the order of their text, where digits come before letters.
// No two codes share one, so leading zeros and letters are kept.
pub type Code = Int where 0 <= it < count

// The codes from `first` to `last`, including both.
pub data Range { first: Code, last: Code } where first <= last

pub spec fn is_well_formed(text: [u8]) -> Bool {
  text.size == 5
    and (every at in 0..2 { text[at] is '0'..='9' | 'A'..='Z' })
    and (every at in 2..5 { text[at] is '0'..='9' })
}

type Symbol = Int where 0 <= it < 36

fn read_symbol(byte: u8) -> Symbol? {
  match byte {
    '0'..='9' => Int(byte - '0')
    'A'..='Z' => Int(byte - 'A') + 10
    else => none
  }
}

fn write_symbol(symbol: Symbol) -> u8 {
  if symbol < 10 { '0' + u8(symbol) } else { 'A' + u8(symbol - 10) }
}

pub fn parse(text: [u8]) -> Code? {
  claim (result is not none) == is_well_formed(text)

  [a, b, c, d, e] = text else return none
  area = (try read_symbol(a)) * 36 + (try read_symbol(b))
  if not (c.is_digit() and d.is_digit() and e.is_digit()) { return none }
  area * 1000 + Int(c - '0') * 100 + Int(d - '0') * 10 + Int(e - '0')
}

pub fn bytes(code: Code) -> [u8; 5] {
  claim parse(result) == code

  area = code / 1000
  [
    write_symbol(area / 36),
    write_symbol(area % 36),
    write_symbol(code / 100 % 10),
    write_symbol(code / 10 % 10),
    write_symbol(code % 10),
  ]
}

// Two different texts are never taken for the same code.
pub proof fn nothing_is_lost(text: [u8]) {
  claim if parse(text) is some(code) { bytes(code)[..] == text }
}

// Codes compare as their texts do.
pub proof fn keeps_text_order(a: [u8], b: [u8]) {
  claim if parse(a) is some(x) and parse(b) is some(y) { (x <= y) == (a <= b) }
}

pub fn text(code: Code) -> Text { bytes(code).utf8() else panic("a code is ASCII") }

pub fn Range.size(self) -> Int { @last - @first + 1 }

// Whether `other` has all of these codes, and more.
pub fn Range.is_inside(self, other: Range) -> Bool {
  other.first <= @first and @last <= other.last and @size() < other.size()
}

pub Range is Shown {
  fn text(self) -> Text {
    if @first == @last { text(@first) } else { "{text(@first)}-{text(@last)}" }
  }
}

// Whether `text` is one of these codes.
pub spec fn Range.has_text(self, text: [u8]) -> Bool {
  parse(text) is some(code) and @first <= code <= @last
}

// Returns the codes that start with `prefix`, or none if no code does.
pub fn Range.of_prefix(prefix: [u8]) -> Range? {
  claim never panics
  claim every text: List<u8> {
    (result is some(range) and range.has_text(text))
      == (is_well_formed(text) and text.starts_with(prefix))
  }

  if prefix.size > length { return none }
  first = try parse(concat([prefix, "00000".bytes[prefix.size..]]))
  last = try parse(concat([prefix, "ZZ999".bytes[prefix.size..]]))
  Range { first, last }
}

// Whether a table's `pattern` stands for the code `text`. This only looks at how they're spelled.
pub spec fn matches(pattern: [u8], text: [u8]) -> Bool {
  if not is_well_formed(text) { return false }
  if pattern.ends_with("*") { return text.starts_with(pattern[..pattern.size - 1]) }
  if pattern.size != 11 or pattern[5] != '-' { return text == pattern }
  (low, high) = (pattern[..5], pattern[6..])
  is_well_formed(low) and is_well_formed(high) and low <= text and text <= high
}

// Reads a prefix such as 4A*, a range such as 30000-4Z999, or a single code.
pub fn Range.parse(pattern: [u8]) -> Range? {
  claim never panics

  // The range has just the codes that match. It can't be empty, so it's none only if no code does.
  claim every text: List<u8> {
    (result is some(range) and range.has_text(text)) == matches(pattern, text)
  }

  if pattern.strip_suffix("*") is some(prefix) { return Range.of_prefix(prefix) }
  (before, after) = pattern.cut('-')
  first = try parse(before)
  last = try parse(after else before)
  if first <= last { Range { first, last } } else { none }
}
