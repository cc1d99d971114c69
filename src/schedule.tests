import ./samples { in_apia, instant }

test "a schedule's slots are its days at its time" {
  schedule = in_apia(:weekly(1, [:tue]), "2027-01-01", "2027-01-12")
  expect schedule.slots() == [instant("2027-01-04T20:00:00Z"), instant("2027-01-11T20:00:00Z")]
  expect schedule.has(instant("2027-01-04T09:00:00-11:00"))
  expect not schedule.has(instant("2027-01-05T09:01:00+13:00"))
  expect not schedule.has(instant("2027-01-06T09:00:00+13:00"))
}
