test "a peak with no warning settles after one steady doubling" {
  is_last_grid = each(false, true)
  expect not has_settled([], [], is_last_grid)
  expect not has_settled([2000.0], [], is_last_grid)
  expect has_settled([2000.0, 2000.0], [], is_last_grid)
  expect has_settled([1000.0, 2000.0, 2001.0], [], is_last_grid)
  expect not has_settled([2000.0, 2000.0, 2100.0], [], is_last_grid)
}

test "a steady doubling changes the peak by at most 1% of its new value, up or down" {
  expect has_settled([each(1980.0, 2020.0), 2000.0], [], false)
  expect not has_settled([each(1979.99, 2020.01), 2000.0], [], false)
}

test "a spike only settles on the last grid, after two steady doublings" {
  expect has_settled([1000.0, 2000.0, 2015.0, 2030.0], [:spike], true)
  expect not has_settled([2000.0, 2000.0, 2000.0], [:spike], false)
  expect not has_settled([2000.0, 2000.0], [:spike], true)
  expect not has_settled([1900.0, 2000.0, 2000.0], [:spike], true)
  expect not has_settled([2000.0, 2000.0, 2100.0], [:spike], true)
}

test "no other warning settles, however steady the peak is" {
  caveats: List<Caveat> = each([:edge_peak], [:coarse], [:edge_peak, :spike], [:spike, :coarse])
  expect not has_settled([2000.0, 2000.0, 2000.0], caveats, each(false, true))
}
