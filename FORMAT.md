# The format
This is `PHO5`. The older ones are still read. `PHO4` is the same, but its headers have no summaries.
`PHO3` has the same bodies, in the frames that [FORMAT-PHO2.md](FORMAT-PHO2.md) gives for `PHO2` and `PHO1`.

A *number* is an unsigned LEB128 varint, and a *signed number* is the same after zigzag coding.
Sums and products of times, pulses and column values wrap as signed 64-bit integers do.

## Frames
A recording is a frame for each block, and then a frame with an empty body. A frame is a *header*
and a body. Its fields are little-endian, and every header starts with this *lead*:

| Bytes | Field |
|-|-|
| 4 | `PHO5` |
| 8 | The *link*: 0 in the first frame, and then XXH64, with seed 0, of the last frame's whole header |
| 4 | The size of the body, at most 16,777,216 |
| 8 | CRC-64 of the body, as xz has it |
| 4 | CRC-32C of the 24 bytes above |

So a link depends on every frame before it, and a frame with any other link is out of order.

Unless the body is empty, the header goes on with a *summary* of the block's clicks:

| Bytes | Field |
|-|-|
| 4 | How many there are, from 1 to 131,072 |
| 8 | The earliest of their times, signed |
| 8 | The latest, which isn't before that |
| 4 | CRC-32C of the header's 48 bytes above |

A block is damaged unless its body decodes to just that many clicks, with just those extremes.

## Stacks
A *stack* is a number of bytes, and those bytes. Their bits run from the highest of the first byte to
the lowest of the last. The last bit that's set, which is in the last byte, marks the top. Popping a
field takes the bits just before the top, lowest first. A stack is empty in the end.

## Columns
A column is a series of signed 64-bit values. Each has a *key*, which picks its table. The column's
*code* is:

1. A number: 2T, plus 1 if the column has a *usual* value, which follows as a signed number. Each
   table has 2^T states. T is at most 12, and the tables have at most 2^18 states between them.
2. For each key, a number of bins, and then the bins. A bin holds the values from `low` to
   `low + 2^width - 1`, and bins may overlap.
   - A number: twice its width (0 to 64), plus 1 if a jump follows.
   - The jump, a signed number: its `low`, less the last bin's `low + 2^width` (or 0, for the first).
   - A number, its weight, which is at least 1.

Bins take as many states as their weight, in order, and the *escape* has the weight that's left. The
i-th state taken is `i * stride mod 2^T`, where `stride` is `(2^T / 2 + 2^T / 8 + 3) | 1`. A bin's or
the escape's states, in rising order, have the *ranks* `weight`, `weight + 1` and so on.

To start a column on a stack, pop four states of T bits. Its values then come in *runs*. If it has a
usual value, a run starts with one bit, and if that's 1, all of its values are the usual one.
Otherwise the states take turns, from the first in each run. For each value:

1. Look up the state in the table for the value's key.
2. If it's a bin's, pop `width` bits and add `low`. If it's the escape's, pop 6 bits, and then one bit
   more than they say, which are the value in zigzag coding.
3. Shift the state's rank left until it has T + 1 bits, pop a field to fill the gap, and subtract 2^T
   to get its replacement.

In the end all four states are 0.

## Rulers
A *ruler* gives each click a grid of pulses. It's a series of *spans*, until they cover the block's
clicks. In a span, pulse `p` has the time

    time + floor(((p - pulse) * period + sixteenths * 2^20) / 2^24)

The product and the division there are exact. A period is from 2^26 to 2^62. Each span has:

1. A number: 16 for each of its clicks after the first, plus `sixteenths`.
2. Signed changes of `period`, and then of `pulse`, from the last span's.
3. A signed number: its `time`, less the time that the last span gives its `pulse`.

Before the first span, the period is 2^26 and the rest is 0.

## A block's body
1. A number: how many clicks it has, from 1 to 131,072.
2. A signed number, `start`, and a number, `tick`. A click's time in picoseconds is
   `start + t * tick`, and all that follows is about `t`.
3. A number of channels, up to 255, and each as a signed number. These are the *lanes* 0, 1 and so on.
4. A number of clicks on other channels. If there are any, they share one more lane, and their channels
   follow as a column with one key: its code, and a stack with runs of 512. In all there are L lanes.
5. A number, the *coding*: 0 for plain gaps, 1 for pulses, 2 for pulses in steps, 3 for steps, or 4
   for pulses and then steps. In coding 3, the ruler's pulses are the tagger's steps, and a number from
   2^26 to 2^62 follows. That's the laser's period, in units of 2^-24 of a step.
6. Unless the coding is 0, two numbers for each lane. One is its blind interval, in the ruler's pulses.
   The other is 0 if it has no partner, and otherwise `1 + 32 * partner + lag`, for a `partner` lane and
   a `lag` below 32. These and coding 3's period are only for the reader, and no time depends on them.
7. Unless the coding is 0, the ruler of the pulses. In codings 2 and 4, a ruler of the steps follows. In
   coding 2, the laser's period is the first ruler's times the second's.
8. A number of flags, below 64. If flag 1 is set, a number follows for each lane, its `blind`.
9. The code of each column that the block has.
10. For each *strip* of 32,768 clicks, of which the last may be short:
    - A signed change of its `first` pulse from the last strip's, or from 0.
    - If there's a shared lane, the number of its clicks in this strip.
    - A stack, which starts each column in turn, and then has a run of each for every 512 clicks.

A click's *kind* is its lane, in as many bits as L - 1 has. With flag 2, there's one more bit above
those, `tie`, which is otherwise 0. That makes K bits. `same` is 1 if its lane is that of the click
before, and otherwise 0. R is 4 with flag 2, and otherwise 2.

| Column | The block has it | Keys | A value's key |
|-|-|-|-|
| Kinds | If K > 0 | 2^K with flag 4, or else 1 | The kind before it with flag 4, or else 0 |
| Skips | Always | RL with flag 8, or else R | `same + 2 * tie`, plus `R * lane` with flag 8 |
| Delays | Unless the coding is 0 | 3L with flag 2, or else L | `lane + L * tie * (1 + same)` |
| Remainders | In codings 2 and 4 | L | `lane` |

A value of the first column holds four kinds if K is 1, two if it's 2 or 3, and otherwise one. The
first is in the lowest bits, and any beyond the block's last click are ignored.

A strip starts as if after a click of kind 0 at its `first` pulse, with a delay of 0, and with every
lane `ready` at that pulse. For each click:

1. Its pulse is the last click's plus its skip. With flag 1, the skip is added to its lane's `ready`
   instead if that's later, and `ready` then becomes `pulse + blind`.
2. Its delay is its value from that column. If it has a `tie`, the last click's delay is added, given
   flag 16 where `same` is 0, or flag 32 where it's 1.
3. In coding 0, `t` is its pulse. Otherwise it's its pulse's time plus its delay. But in coding 2 that's
   a count of steps, and `t` is that step's time on the second ruler, plus its remainder. In coding 4
   just the delay is such a count, and is turned into a time in that way before it's added.
