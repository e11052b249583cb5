test parse {
  "12:00"    => 0
  "23:59"    => 719
  "00:00"    => 720
  "11:59"    => 1439
  "24:00"    => none
  "23:60"    => none
  "1:30"     => none
  "+1:30"    => none
  "0130"     => none
  "01:30:59" => none
  ""         => none
}

test "every minute reads back as it's written" {
  for minute in 0..length { expect parse(text(minute)) == minute }
}
