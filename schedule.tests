test "with no interval, counting goes on after 2^63 lookups" {
  var schedule = Schedule { interval: none, lookups_left: Int.min_value() }
  expect not schedule.is_due_after(1)
}
