test "uneven batches count as fewer" {
  expect effective_count([2.0, 2.0, 2.0, 0.0]) == 3.0 and effective_count([3.0, 1.0]) == 1.6
  expect effective_count([]) == 0.0
}

test "the critical value is that in a table of Student's t" {
  (count, listed) = each((3.0, 4.303), (4.0, 3.182), (8.0, 2.365), (16.0, 2.131))
  expect (t_critical_value(count) / listed).is_near(1.0, 0.01)
}

test "a share's range is that in Newcombe's examples" {
  (found, count, low, high) = each((81.0, 263.0, 0.2553, 0.3662), (0.0, 20.0, 0.0, 0.1611))
  range = share_range(found / count, count)
  expect range.0.is_near(low, 1e-4) and range.1.is_near(high, 1e-4)
}
