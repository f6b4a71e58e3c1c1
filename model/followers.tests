test "lanes within a pulse of each other are counted once each, whatever comes between" (
  steps: List<(Bool, Bool, Bool, Bool)>,
) {
  var lanes: List<u8> = [0], pulses: List<Int> = [0], followers = Followers(4, counts_crowds: true)
  for (low, high, one, another) in steps.first_items(run_size) {
    lanes.push(u8(low) + 2 * u8(high))
    pulses.push(pulses[pulses.size - 1] + Int(one) + Int(one and another))
  }

  followers.count(lanes, pulses)
  fired = Set.of(List.filled_by(lanes.size, i => (Int(lanes[i]), pulses[i]))).keys()
  (first, second) = each((0, 1), (1, 0), (2, 3), (0, 3))
  together = fired.count(it => it.0 == first and fired.has((second, it.1)))
  in_turn = fired.count(it => it.0 == first and fired.has((second, it.1 + 1)))
  expect followers.of(first)[second * lag_count] + followers.of(second)[first * lag_count]
    == together
  expect followers.of(first)[second * lag_count + 1] == in_turn
}
