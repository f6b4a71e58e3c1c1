# Notes

## Open questions
- SPEC.md gives no ranges. A channel is taken to be any signed 32-bit number, since some time taggers
  use negative ones for falling edges, and a time any signed 64-bit count of picoseconds (106 days).
- SPEC.md doesn't say that clicks arrive sorted. They needn't: a time may go backward, and is kept.
- No real recording came with SPEC.md, so the coder is tuned on a simulated lab.

## Rules that must always hold
1. I get back every click with its exact time and channel, in my order, ties and strays included.
2. However long I record, and however wrong the period estimate is, no timestamp is off.
3. If my laser has a useful rhythm, the packer finds it and follows its drift. If not, I get plain gaps.
4. A damaged or cut-off recording is refused. It never gives me wrong clicks or crashes my program.
5. Packing and unpacking keep up with millions of clicks a second, in memory that doesn't grow with
   the recording.

## Other rules
- A block holds up to 131,072 clicks, and learns its rhythm and tables afresh. A Packer holds clicks
  back until a block is full, or `flush` or `finish` is called.
- A rhythm is useful if it makes the block smaller than plain gaps would, by a close estimate.
- A rhythm with more than about 128 clicks in each period usually isn't used.
- In a block, the 16 busiest channels are learned separately if they have 16 clicks, and up to 255 if
  they have 512. The rest share one set of tables, and aren't listed in the block's `rhythm`.
- A blind interval is counted in whole pulses. A click inside it is kept, and just costs more bits.
- A channel has at most one partner, whose click comes next and within 31 pulses.
- An Unpacker gives every whole block before a cut or damage, and nothing after it.
- Two packed recordings can't be joined end to end. The second is refused as trailing bytes.
