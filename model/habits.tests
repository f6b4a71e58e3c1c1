import random
import ../entropy/code { run_size }
import ./followers { Followers }
import ./partners { Census }
import ./waits { Watcher }

// Lane 0 waits at least 20 pulses between clicks. Lane 1 follows a third of them 3 pulses later,
// and lane 2 fires at random.
fn clicks() -> List<(Int, u8)> {
  var rng = random.new(1), made = List<(Int, u8)>(), pulse = 0
  for i in 0..2000 {
    pulse += 20 + rng.below(100)
    made.push((pulse, 0))
    if i % 3 == 0 { made.push((pulse + 3, 1)) }
    made.push((rng.below(140_000), 2))
  }

  made.sorted()
}

fn learned(made: [(Int, u8)]) -> List<Habit> {
  (pulses, lanes) = (made.map(click => click.0), made.map(click => click.1))
  var watcher = Watcher(3), followers = Followers(3, counts_crowds: true)
  watcher.watch(lanes, pulses, false)
  for start in 0..made.size by run_size {
    end = min(start + run_size + 1, made.size)
    followers.count(lanes[start..end], pulses[start..end])
  }

  told = Census { followers, regularities: watcher.regularities() }.partners(3)
  List.filled_by(3, lane => Habit { blind: watcher.blinds()[lane], partner: told[lane] })
}

test "a blind interval and a partner are learned, and not made up" {
  found = learned(clicks())
  expect found[0] == Habit { blind: 20, partner: Partner { lane: 1, lag: 3 } }
  expect found[2] == Habit { blind: 0, partner: none }
}

test "a few glitches don't hide the blind interval" {
  echoes = clicks().filter(click => click.1 == 0)[..5].map(click => (click.0 + 1, click.1))
  expect learned((clicks() + echoes).sorted())[0].blind == 20
}

test "a habit is read back" (habit: Habit) {
  var bytes = List<u8>()
  habit.write(edit bytes)
  var input = cursor.new(bytes)
  expect Habit.read(edit input, 256) == habit
}

// A single emitter never fires both of its detectors at once.
test "lanes that shun each other aren't partners at the next pulse" {
  var rng = random.new(1), pulse = 0
  made = List.filled_by(20_000, _ => {
    pulse += 1 + rng.below(8)
    (pulse, u8(rng.below(2)))
  })

  expect learned(made).all(habit => habit.partner is none)
}
