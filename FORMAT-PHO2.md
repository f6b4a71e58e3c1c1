# The older formats
Earlier versions wrote these, and they still open. [FORMAT.md](FORMAT.md) has the one that's written now.

A *number* is an unsigned LEB128 varint, and a *signed number* is the same after zigzag coding.
Sums and products of times, pulses and column values wrap as signed 64-bit integers do.

## Frames
A recording is a frame for each block, and then a frame with an empty body. Its fields are
little-endian.

| Bytes | Field |
|-|-|
| 4 | `PHO2`, or `PHO1`, which only uses codings 0 and 1, or `PHO3`, whose bodies are as in FORMAT.md |
| 8 | How many frames came before this one |
| 4 | The size of the body, at most 16,777,216 |
| 4 | CRC-32C of the body |
| 4 | CRC-32C of the 20 bytes above |
| the rest | The body |

## Columns
A column is a list of signed 64-bit values. It starts with a number, its count, and ends there if
that's 0. Otherwise there follow:

1. A number T, up to 12. The table has 2^T states.
2. Bins, until their weights add up to 2^T. A bin holds the values from `low` to `low + 2^width - 1`.
   - A number: twice its width (0 to 64), plus 1 if a jump follows.
   - The jump, a signed number: its `low`, less the last bin's `low + 2^width` (or 0, for the first).
   - A number, its weight, which is at least 1.
3. A number of bytes, and those bytes. They're a stack of bits, lowest first. The highest bit that's
   set in the last byte marks the top.

Bins take as many states as their weight, in order. The i-th state taken is `i * stride mod 2^T`,
where `stride` is `(2^T / 2 + 2^T / 8 + 3) | 1`. A bin's states, in rising order, have the *ranks*
`weight`, `weight + 1` and so on.

To decode, pop four states of T bits, which take turns, starting with the last one popped. For each
value, pop `width` bits and add the `low` of the state's bin. Then shift the state's rank left until
it has T + 1 bits, pop bits to fill the gap, and subtract 2^T to get its replacement. In the end the
stack is empty and all four states are 0.

## A block's body
1. A number: how many clicks it has, from 1 to 131,072.
2. A signed number, `start`, and a number, `tick`. A click's time in picoseconds is
   `start + t * tick`, and all that follows is about `t`.
3. A number of channels, up to 255, and each as a signed number. These are the *lanes* 0, 1 and so
   on. One more lane is shared by all other channels.
4. A column with the channel of each click in the shared lane.
5. A number, 0 for plain gaps, 1 for pulses, 2 for pulses in steps or 3 for steps, and the clicks in
   that coding.

Each column is a queue, from which the decoder draws values. All must be empty in the end.

### Plain gaps
Each lane in turn has three columns: *next lane*, *gap after other* and *gap after self*. Start as if
after a click in lane 0 at t = 0. For each click, draw its lane from the last click's *next lane*, and
its gap from one of its own lane's columns, by whether the last click was in the same lane.

### Pulses
First come *spans*, until they cover the block's clicks. Each has a number of clicks (at least 1), a
signed change of `period` from the last span's (or from 0), and a signed `lead`. A period is from 2^26
to 2^62. If the click before a span has the time `t0` and the pulse `p0`, both 0 for the first span,
then a click in it has the time

    t = t0 + floor(((pulse - p0) * period - lead * 2^20) / 2^24) + delay

The products and the division there are exact.

Then each lane has two numbers. One is its `blind` interval in pulses. The other is 0 if it has no
partner, and otherwise `1 + 32 * partner + lag`, for a `partner` lane and a `lag` below 32.

Then each lane in turn has ten columns:

| Columns | They hold |
|-|-|
| 0, 1 | The next click's lane |
| 2, 3, 4 | Pulses skipped |
| 5 | Delays |
| 6, 7 | Delays, or else differences, for a lane that fires again in one pulse |
| 8, 9 | Delays, or else differences, for a click that completes a pair |

Start as if after a click in lane 0, with no partner due, and every lane's last pulse, last delay and
`ready` at 0. For each click:

1. Draw its lane from the last click's column 1 if a partner is due, and else from its column 0. The
   rest is drawn from the new lane's columns.
2. If it's the partner that's due, its pulse is the last click's plus a value from column 4. Otherwise,
   if its lane's `ready` is after the last click's pulse, it's `ready` plus one from column 3. Otherwise
   it's the last click's plus one from column 2.
3. It *completes a pair* if it's the partner that's due, at the pulse that it's due. Its delay is then
   from column 8, or if that has a count of 0, it's the last click's delay plus a value from column 9.
   Otherwise, if its pulse is its lane's last pulse, the same goes for columns 6 and 7 and its lane's
   last delay. Otherwise its delay is from column 5.
4. Its lane's `ready` becomes `pulse + blind`. Its lane's partner is now due at `pulse + lag`, unless
   it completed a pair or the partner's `ready` is after that. No other is due.

### Pulses in steps
1. The clicks, as in *Pulses*. What that calls `t` is here a click's `count` of the tagger's steps.
2. Spans again, whose `period` is the step.
3. For each lane in turn, a column of *remainders*.

A click's `t` follows from the second spans by the formula above, with its `count` for `pulse` and a
remainder from its lane's column for `delay`. The laser's period is the first spans' times the second's.

### Steps
1. A number from 2^26 to 2^62: the laser's period, in units of 2^-24 of a step. No time depends on it.
2. The clicks, as in *Pulses*. What that calls a pulse is here one of the tagger's steps.
