test share_gaps {
  [60, 40, 60, 40], 200         => [60, 40, 60, 40]
  [50, 70, 50, 70], 101         => [21, 30, 21, 29]
  [120, 20, 120, 20], 48        => [20, 4, 20, 4]
  [60, 60, 60, 60], 49          => [13, 12, 12, 12]
  [60, 60, 60, 60], 50          => [13, 12, 13, 12]
  [60, 60, 60, 60], 51          => [13, 13, 13, 12]
  [30, 30, 30, 30, 30, 30], 51  => [9, 9, 8, 9, 8, 8]
  [30, 30, 30, 30, 30, 30], 100 => [17, 17, 16, 17, 17, 16]
}
