# Notes

## Rules that must always hold
1. I get back every click with its exact time and channel, in my order, ties and strays included, on my tagger's
   steps or off them. That's so however long I record, and however wrong the period estimate is.
2. If my laser has a useful rhythm, the packer finds it, follows its drift and tells me its whole period,
   whatever step my tagger counts in. A steady laser of 10 Hz or more isn't missed for being slow, or for its
   peaks, bursts, buffers or pixels, and a lamp has no laser. This holds within the limits that RHYTHM.md lists.
   If nothing has a useful rhythm, I get plain gaps.
3. A channel's partner is the one that RHYTHM.md's rule gives, however many dim channels there are. Detectors
   that fire independently aren't called partners. Both hold within RHYTHM.md's limits.
4. Packing and unpacking keep up with millions of clicks a second, in memory that doesn't grow with the
   recording. A lamp in strict rotation packs more slowly, which is among RHYTHM.md's limits on finding the laser.
5. A damaged or cut-off recording is refused, unless I ask for what's left of it, or for a window that doesn't
   need the damaged block. It never gives me wrong clicks or crashes my program, and no bytes make opening or a
   window crash or hang.
6. A recording that's pieced together from different ones is refused, unless it's byte for byte one of
   them, or all of its pieces are in PHO3 or older formats.
7. Whatever a header says about its block's clicks is checked whenever that block is unpacked, in any way.
   If it's untrue, the block is damaged, even with right checksums.
8. Whatever bytes I push, an Unpacker never waits for a body of more than 16,777,216 bytes.
9. A recording that an earlier version packed still opens, with the same clicks.
10. A window gives exactly the clicks that I'd get by unpacking everything, subtracting each channel's delay from
    its times, and keeping those with the window's times and channels, in recorded order. Otherwise it fails, and
    it never quietly gives fewer. Each click keeps its channel, and a delay of 0 is in every way the same as none.
    If the bytes change after opening, those are the clicks of the recording as it was opened. The one limit is
    forgery: a header is believed until its block is unpacked, so one that's forged with right checksums can hide
    that block's clicks.
11. A window reads no block that it doesn't meet. It meets a block if the block's span, less the delay of some
    channel that the window takes, has one of the window's times.
12. Opening a recording in today's format reads at most 100 bytes for each block, and 100 more. An open
    recording holds at most 200 bytes for each block.
13. I can add the package to a new program, use any of its calls, and release that program, with no complaint
    about the package. The examples in README.md and WINDOWS.md run there as shown, built or released.

## Other rules
Packing:
- The same clicks with the same flushes give the same bytes.
- A rhythm is useful if it makes the block smaller than plain gaps would, by an estimate from a
  sample of its clicks. The same estimate says which rhythm packs it smallest.
- Light with several peaks is coded by its whole period, even where a fraction of that would be smaller, as it can
  be in a short block with many channels.
- A block that's smallest by the tagger's steps alone spends about five bytes on the laser's period. A slower rhythm
  isn't taken for the laser if coding by it would cost a bit a click more than those steps.

Blind intervals and partners:
- Even one of a block's 16 busiest channels needs 16 clicks to be learned separately, and listed in its `rhythm`.
- A blind interval is counted in whole pulses. A click inside it is kept, and just costs more bits.
- Blind intervals come from a sample if that has ample waits for every channel, and otherwise from the
  whole block. Partners come from the whole block. Both are reported even where using them saves nothing.
- In a block that's coded by the tagger's steps, a partner's lag is in the pulses of any slower rhythm
  that was found, and otherwise in steps.
- Where clicks come out of order but each channel's own don't, partners go by their times, and not by their order.
  That's unless no click is more than three places out.

Faults:
- An Unpacker gives every whole block before a cut, damage or a block that's out of order, and nothing
  after it.
- A header that claims too large a body is refused as damaged, even if it's also out of order.
- Two packed recordings can't be joined end to end. The second is refused as trailing bytes.
- What's left of bytes that aren't a recording at all is no blocks, and that fault.
- Opening doesn't read the bodies of today's format. So if a body has lost or gained bytes, or a recording has
  several faults, opening reports the first header that's wrong, where unpacking may report an earlier body.

Windows:
- A window that can hold no click, by its times or its empty set of channels, reads nothing. Otherwise its
  channels only affect which blocks it reads by their delays. A header doesn't say which channels fired, so a
  window that takes all channels allows for each of its delays, and for 0.
- A window fails at its first block with a problem, and gives none of that block's clicks. For too many clicks,
  that's the block that takes it past the limit. In one block, damage is reported first, then a corrected time that
  doesn't fit, and then too many clicks.
- Taken all at once, a window reads several of its blocks before it unpacks them. So a read that fails can be
  reported ahead of damage or too many clicks in an earlier block.
- A block at a time, a window stays at a block that has failed. Asking again reads that block again.
