test "the day changes at midnight in Chile, in summer and in winter" {
  (moment, day) = each(
    ("2027-03-02T02:59:00Z", "2027-03-01"),
    ("2027-03-02T03:00:00Z", "2027-03-02"),
    ("2027-07-02T03:59:00Z", "2027-07-01"),
    ("2027-07-02T04:00:00Z", "2027-07-02"),
  )
  expect "{today(time.parse(moment) else never)}" == day
}
