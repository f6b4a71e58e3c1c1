# Notes

## Open questions
Rule 9 can only hold statistically, and README.md has its limits. Is the balance right?
- About one block in 70,000 of those drawn had a partner by luck. A wider margin would miss fainter pairs.
- In a bright light, a real partner that's two or more pulses down a cable can be missed. Counting every
  pair at every lag would find it, and slow packing.

Is it enough that a slow laser only uses a free-running tagger's step if it's in sixteenths of a picosecond?
- With a step such as 81.03 or 97.65625 ps, clicks take up to six bits more, and a pulse that's a few steps
  wide can be smallest as plain gaps, with no period. Holding any step exactly needs a new kind of block.

## Rules that must always hold
1. I get back every click with its exact time and channel, in my order, ties and strays included, on
   my tagger's steps or off them.
2. However long I record, and however wrong the period estimate is, no timestamp is off.
3. If my laser has a useful rhythm, the packer finds it, follows its drift and tells me its period,
   whatever step my tagger counts in. A steady laser of 10 Hz or more isn't missed for being slow. This
   holds within the limits that README.md lists. If nothing has a useful rhythm, I get plain gaps.
4. A damaged or cut-off recording is refused. It never gives me wrong clicks or crashes my program.
5. Packing and unpacking keep up with millions of clicks a second, in memory that doesn't grow with
   the recording.
6. A recording that an earlier version packed still opens, with the same clicks.
7. A recording that's pieced together from different ones is refused, unless it's byte for byte one of
   them, or all of its pieces are in older formats.
8. Whatever bytes I push, an Unpacker never waits for a body of more than 16,777,216 bytes.
9. Detectors that fire independently aren't called partners, within README.md's limits.

## Other rules
- A block holds up to 131,072 clicks, and learns its rhythm and tables afresh. A Packer holds clicks
  back until a block is full, or `flush` or `finish` is called.
- A rhythm is useful if it makes the block smaller than plain gaps would, by an estimate from a
  sample of its clicks. The same estimate says which rhythm packs it smallest.
- A block that's smallest by the tagger's steps alone spends about five bytes on the laser's period. One
  that's smallest as plain gaps has no period.
- A slower rhythm behind a step isn't taken for the laser if coding by it would cost a bit a click more
  than the steps alone.
- A rhythm with more than about 128 clicks in each period usually isn't used.
- In a block, the 16 busiest channels are learned separately if they have 16 clicks, and up to 255 if
  they have 512. The rest share one set of tables, and aren't listed in the block's `rhythm`.
- A blind interval is counted in whole pulses. A click inside it is kept, and just costs more bits.
- Blind intervals come from a sample if that has ample waits for every channel, and otherwise from the
  whole block. Partners come from the whole block. Both are reported even where using them saves nothing.
- In a block that's coded by the tagger's steps, a partner's lag is in the pulses of any slower rhythm
  that was found, and otherwise in steps.
- The same clicks with the same flushes give the same bytes.
- An Unpacker gives every whole block before a cut, damage or a block that's out of order, and nothing
  after it.
- A header that claims too large a body is refused as damaged, even if it's also out of order.
- Two packed recordings can't be joined end to end. The second is refused as trailing bytes.
