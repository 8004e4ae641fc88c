import ./period { day }

test "each month has its name" {
  expect List.filled_by(12, i => day_and_month(day("{(i + 1).zero_pad(2)}-09"))).join(", ")
    == "9 ene, 9 feb, 9 mar, 9 abr, 9 may, 9 jun, 9 jul, 9 ago, 9 sept, 9 oct, 9 nov, 9 dic"
  expect date(day("12-31")) == "31 dic 2027"
}
