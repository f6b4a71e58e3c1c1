// Packs four full blocks of one decay, as several kinds of tagger would record it.

import photons { Click, Unpacker, block_size }
import ../tests/helpers/draws

const laser_period = 12_500.37

// A click's pulse, and its delay in picoseconds.
type Photon { pulse: F64, delay: F64 }

fn main() -> u8 {
  decay = photons_with(u => (1000.0 - 2500.0 * u.ln()) % 12_500.0)
  lamp = photons_with(u => 12_500.0 * u)
  var with_strays = from_pulse(decay, 64.0)
  for i in 99..with_strays.size by 100 {
    with_strays[i] = Click { channel: 2, time: with_strays[i].time + 7 }
  }

  passes = [
    check("64 ps from each pulse", from_pulse(decay, 64.0), [13445002, 14126698, 14230541], 19.0),
    check("16 ps from each pulse", from_pulse(decay, 16.0), [13445050, 14126698, 14230573], 20.7),
    check("25 ps from each pulse", from_pulse(decay, 25.0), [13445048, 14126693, 14230571], 18.0),
    check("80 ps from each pulse", from_pulse(decay, 80.0), [13445018, 14126698, 14230541], 18.2),
    check("64 ps, with strays", with_strays, [13445002, 14126698, 14230541], 19.4),
    check(
      "78.125 ps, free-running",
      free_running(decay, 78.125),
      [13445000, 14126641, 14230547],
      16.4,
    ),
    check("1 ps", from_pulse(decay, 1.0), [13445059, 14126704, 14230576], 20.8),

    // With no slower rhythm, the step can't be told from a very fast laser.
    check(
      "a lamp in 78.125 ps",
      free_running(lamp, 78.125),
      [13438906, 14136563, 14227734],
      16.5,
      period: 78.125,
    ),
  ]

  if passes.has(false) { 1 } else { 0 }
}

fn photons_with(delay_of: fn(F64) -> F64) -> List<Photon> {
  var seed = 1, pulse = 0.0
  List.filled_by(4 * block_size, _ => {
    pulse += 5.0 + (-100.0 * fraction(edit seed).ln()).floor()
    Photon { pulse, delay: delay_of(fraction(edit seed)) }
  })
}

fn fraction(edit seed: Int) -> F64 { F64(draws.draw(edit seed)) / 2_147_483_647.0 }

fn from_pulse(light: [Photon], step: F64) -> List<Click> {
  light.map(it => click_at((it.pulse * laser_period).round() + step * (it.delay / step).floor()))
}

fn free_running(light: [Photon], step: F64) -> List<Click> {
  light.map(it => click_at(step * ((it.pulse * laser_period + it.delay) / step).floor()))
}

fn click_at(time: F64) -> Click {
  Click { channel: 1, time: time.round().to_int() else panic("a run lasts under a second") }
}

// Prints how a recording was packed, and returns whether that's right.
fn check(
  name: Str,
  clicks: [Click],
  first_times: [Int],
  max_bits: F64,
  period: F64 = laser_period,
) -> Bool {
  if clicks[..3].map(click => click.time) != first_times {
    panic("{name}: the clicks are made wrongly")
  }

  bytes = photons.pack(clicks)
  var unpacker = Unpacker.new(), restored = List<Click>(), periods = List<F64?>()
  unpacker.push(bytes)
  while unpacker.next() is some(block) {
    restored.extend(block.clicks)
    periods.push(block.rhythm?.period)
  }

  unpacker.finish()
  if restored != clicks { panic("{name}: the clicks didn't come back") }

  bits = F64(8 * bytes.size) / F64(clicks.size)
  is_right =
    bits <= max_bits and periods.all(it => it is some(found) and (found - period).abs() <= 0.01)
  shown = periods.map(it => it.map(found => found.to_fixed(4)) else "gaps").join(", ")
  Console.print(
    "{name} {if is_right { "is right" } else { "is WRONG" }}: {bits.to_fixed(2)} bits, {shown}"
  )
  is_right
}
