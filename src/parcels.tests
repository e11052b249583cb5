test "a parcel's line is read, whatever its code is like" {
  expect Parcel.parse("04123,express,12:05")
    == Parcel { code: "04123", service: :express, arrival: 5 }
  expect Parcel.parse(" 04123 , economy , 12:05 ")
    == Parcel { code: "04123", service: :economy, arrival: 5 }
  expect Parcel.parse("04;23,standard,12:00").code == "04;23".bytes
  expect Parcel.parse(",standard,12:00").code.is_empty()
}

test "an unreadable line says which part is wrong" {
  expect Parcel.parse(each("", "04123", "express,23:00")) fails :fields
  expect Parcel.parse(each("04123,express,23:0004123,express,23:00", ",,,,")) fails :run_together
  expect Parcel.parse(
    each("04,23,standard,12:00", "04123,express,23:00,", ",,,")
  ) fails :run_together
  expect Parcel.parse("04123,Express,23:00") fails :service
  expect Parcel.parse(concat(["04123,express", [0xff], ",23:00"])) fails :service
  expect Parcel.parse("04123,express,2300") fails :arrival
}
