// Opens the recordings in stored/. Each was written by a version of the package whose format it
// was, along with a summary of the clicks that went in. Never edit or remove one.

import photons
import ../stream/frame
import ./pho2/plain as plain_pho2
import ./plain
import ./store/summary

const stored = embed "stored/"

fn file(name: Str) -> [u8] {
  found = stored.first_where(each => each.0 == name) else panic("{name} has gone")
  found.1
}

const names = [
  "empty", "lamp", "pulses", "pulses-in-steps", "pulses-then-steps", "steps", "pixels", "blind",
  "echoes", "wild", "long",
]

test "a stored recording opens with the clicks and rhythms that it had" {
  set_time_limit(120s)
  (format, name) = (each("PHO2", "PHO3"), names[each(0..names.size)])
  bytes = file("{format.lower_ascii()}-{name}.bin")
  expect bytes.starts_with(format)

  clicks = photons.unpack(bytes)
  expect summary.of(clicks, bytes) == file("{format.lower_ascii()}-{name}.txt").utf8_lossy()
  expect clicks == if format == "PHO2" { plain_pho2.unpack(bytes) } else { plain.unpack(bytes) }
}

test "today's format has stored recordings" {
  magic = photons.pack([])[..4].utf8_lossy().lower_ascii()
  for name in names { expect stored.any(each => each.0 == "{magic}-{name}.bin") }
}

test "the stored PHO3 recordings have every coding, and each flag both set and clear" {
  headers = names[1..].map(name => plain.header_of(file("pho3-{name}.bin")[frame.header_size..]))
  for coding in 0..=4 { expect headers.any(header => header.coding == coding) }
  for flag in [1, 2, 4, 8, 16, 32] {
    expect headers.any(header => header.has(flag)) and not headers.all(header => header.has(flag))
  }

  // Kinds are left out, or come four, two or one to a value.
  for (least, most) in [(0, 0), (1, 1), (2, 3), (4, 9)] {
    expect headers.any(header => least <= header.kind_bits() <= most)
  }
}

test "a stored PHO3 block is full, and its ruler's spans run from one strip into the next" {
  header = plain.header_of(file("pho3-long.bin")[frame.header_size..])
  expect header.pulses.size > 1 and header.pulses.last()?.end == photons.block_size
  expect header.pulses.any(span => span.end % 32_768 != 0)
}
