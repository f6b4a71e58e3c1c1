// Opens the recordings in stored/. Each was written by a version of the package whose format it
// was, along with a summary of the clicks that went in. Never edit or remove one.

import photons { Window }
import ./helpers/samples { pho1 }
import ./helpers/shelf { Shelf, facts, facts_of }
import ./helpers/window_rules { given_by }
import ./pho2/plain as plain_pho2
import ./plain
import ./store/summary

const stored = embed "stored/"

fn file(name: Str) -> [u8] {
  found = stored.first_where(each => each.0 == name) else panic("{name} has gone")
  found.1
}

const names = [
  "empty", "lamp", "pulses", "pulses-in-steps", "pulses-then-steps", "steps", "pixels", "blind",
  "echoes", "wild", "long",
]

test "a stored recording opens with the clicks and rhythms that it had" {
  set_time_limit(120s)
  (format, name) = (each("PHO2", "PHO3", "PHO4", "PHO5"), names[each(0..names.size)])
  bytes = file("{format.lower_ascii()}-{name}.bin")
  expect bytes.starts_with(format)

  clicks = photons.unpack(bytes)
  expect summary.of(clicks, bytes) == file("{format.lower_ascii()}-{name}.txt").utf8_lossy()
  expect clicks == if format == "PHO2" { plain_pho2.unpack(bytes) } else { plain.unpack(bytes) }
}

test "a stored recording opens where it lies, and its windows are what filtering gives" {
  set_time_limit(120s)
  recordings = stored.filter(each => each.0.ends_with(".bin")).map(each => copy each.1)
  var shelf = Shelf { bytes: (recordings + [copy pho1])[each(0..=recordings.size)] }
  (clicks, recording) = (photons.unpack(shelf.bytes), shelf.open())
  expect facts(recording) == facts_of(clicks)

  middle = clicks.get(clicks.size / 2)?.time else 0
  delays = Map.of(
    clicks.first_items(4),
    click => (click.channel, 90_000 * (Int(click.channel) % 3) - 40_000),
  )
  delayed = Window { start: Int.min_value(), end: middle, delays }
  for window in [Window { start: middle }, Window { end: middle }, delayed] {
    wanted = given_by(window, clicks) else panic("a time between a start and an end always fits")
    var given = List<photons.Block>()
    shelf.receive(recording, window, edit given)
    expect shelf.clicks(recording, window) == wanted and given.flat_map(it => it.clicks) == wanted
  }
}

test "today's format has stored recordings" {
  magic = photons.pack([])[..4].utf8_lossy().lower_ascii()
  for name in names { expect stored.any(each => each.0 == "{magic}-{name}.bin") }
}

// The formats that have today's blocks, and the sizes of their blocks' headers.
const recent = [("pho3", 24), ("pho4", 28), ("pho5", 52)]

test "each recent format's recordings have every coding, and each flag both set and clear" {
  (format, skipped) = recent[each(0..recent.size)]
  headers = names[1..].map(name => plain.header_of(file("{format}-{name}.bin")[skipped..]))
  for coding in 0..=4 { expect headers.any(header => header.coding == coding) }
  for flag in [1, 2, 4, 8, 16, 32] {
    expect headers.any(header => header.has(flag)) and not headers.all(header => header.has(flag))
  }

  // Kinds are left out, or come four, two or one to a value.
  for (least, most) in [(0, 0), (1, 1), (2, 3), (4, 9)] {
    expect headers.any(header => least <= header.kind_bits() <= most)
  }
}

test "a stored block is full, and its ruler's spans run from one strip into the next" {
  (format, skipped) = recent[each(0..recent.size)]
  header = plain.header_of(file("{format}-long.bin")[skipped..])
  expect header.pulses.size > 1 and header.pulses.last()?.end == photons.block_size
  expect header.pulses.any(span => span.end % 32_768 != 0)
}
