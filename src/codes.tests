test parse {
  "00000"    => 0
  "00501"    => 501
  "0A000"    => 10_000
  "10000"    => 36_000
  "ZZ999"    => 1_295_999
  "501"      => none
  "005010"   => none
  "4a123"    => none
  "41A23"    => none
  "+4123"    => none
  "4 123"    => none
  "4\x00123" => none
  ""         => none
}

test "codes are in the order of their text" {
  for code in 1..count { expect bytes(code - 1)[..] < bytes(code)[..] }
}

fn range_text(pattern: Str) -> Text? { Range.parse(pattern).map(range => "{range}") }

test range_text {
  "*"                 => "00000-ZZ999"
  "0*"                => "00000-0Z999"
  "4A*"               => "4A000-4A999"
  "967*"              => "96700-96799"
  "04123*"            => "04123"
  "04123"             => "04123"
  "30000-4Z999"       => "30000-4Z999"
  "09999-0A000"       => "09999-0A000"
  "04123-04123"       => "04123"
  "0A000-09999"       => none
  "4Z999-30000"       => none
  "-30000"            => none
  "30000-4*"          => none
  "30000-40000-50000" => none
  "30000-"            => none
  "3-4"               => none
  "41A*"              => none
  "041230*"           => none
  "4**"               => none
  ""                  => none
}

fn Range.has(self, code: Int) -> Bool { @first <= code <= @last }

test "a prefix covers the codes that start with it, and not their neighbors" (code: Code) {
  prefix = text(code).first_bytes(each(0..=length))
  range = Range.of_prefix(prefix) else panic("a code starts with it")
  for other in [code, range.first - 1, range.first, range.last, range.last + 1] {
    if Code.of(other) is some(valid) { expect range.has(valid) == text(valid).starts_with(prefix) }
  }
}
