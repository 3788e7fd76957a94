test share {
  49_999, 1_000_000 => "4.99%"
  1, 1_000_000      => "<0.01%"
  0, 7              => "0.00%"
  7, 7              => "100.00%"
}
