test "with no interval, counting goes on after 2^63 lookups" {
  var schedule = Schedule { interval: none, lookups_left: Int.min_value() }
  schedule.count_down(1)
  expect not schedule.is_due_after(1)
}
