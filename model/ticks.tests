test common_tick {
  [0, 75, -50, 1000]      => 25
  [0, 75, 76]             => 1
  [0, 0]                  => 1
  [0, Int.min_value()]    => 1
  [0, Int.min_value(), 6] => 2
}
