// Describes a recording in a few lines, which are stored beside its bytes.

import codec
import photons { Click, Unpacker }
import sha256

// Gives a digest of the clicks, and then what each block of `bytes` says that it learned.
pub fn of(clicks: [Click], bytes: [u8]) -> Text {
  var raw = List<u8>()
  for click in clicks {
    raw.put_le32(u32.wrap(click.channel))
    raw.put_le64(u64.wrap(click.time))
  }

  var text = "{clicks.size} clicks, SHA-256 {codec.hex(sha256.sha256(raw))}\n"
  var unpacker = Unpacker.new()
  unpacker.push(bytes)
  while unpacker.next() is some(block) {
    text.add("{block.clicks.size} clicks")
    if block.rhythm is some(rhythm) {
      text.add(", period {rhythm.period}, channel/blind/partner")
      for habit in rhythm.channels {
        partner = habit.partner.map(channel => "{channel}") else "-"
        text.add(" {habit.channel}/{habit.blind_pulses}/{partner}")
      }
    }

    text.add("\n")
  }

  unpacker.finish()
  text
}
