test shortfall {
  100.0, 100.0   => 0
  101.0, 100.0   => 0
  0.3, 0.1 + 0.2 => 0
  99.99, 100.0   => 1
  99.0, 100.0    => 1
  70.0, 100.0    => 30
  60.0, 100.0    => 40
  0.0, 100.0     => 100
  0.0, 0.0       => 0
}

test "each tier has its own median, which is the lighter of two middle marks" {
  expect median_by_tier([1, 2, 1, 2, 1], [9.0, 4.0, 1.0, 3.0, 8.0])
    == Map.of_pairs([(1, 8.0), (2, 3.0)])
}
