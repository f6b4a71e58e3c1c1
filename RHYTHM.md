# What a block reports
Each block from an Unpacker has a `rhythm`, or none if it's plain gaps. That gives the laser's `period`, and for each
busy channel its `blind_pulses` and any `partner`. This page has the rules for those, and all of their limits. None of
the limits changes a click. [README.md](README.md) introduces the package and its words.

## Which period is reported
The packer locks onto lasers from 10 Hz to 10 GHz, and at 80 MHz with one click in 10,000 pulses. Your tagger may
count in steps of up to about 160 ps, freely or from each pulse. The steps needn't be whole picoseconds, and strays
may be off them.

The clicks can't always say which rhythm is the laser's, so there's one rule. **A block reports the
rhythm that packs it smallest, but one of 180 ps or less is taken for the tagger's step, and passed
over, if there's a slower one. Its period is the whole time after which the light repeats,** however many
peaks that holds.

## Limits on finding the laser
### Another period may be reported
- **Like peaks that are almost evenly spaced may be reported as a faster laser.** That's if a shift by a half, a third
  or another fraction of the period brings over about two thirds of the light onto itself, to within 250 ps or 1% of
  the period. Two narrow peaks are told apart if they're further than that from even, or one is over twice as bright.
- Light that's switched on and off at about 500 kHz or more may report the switch's period, or the time after which
  the switch and the laser both repeat.
- With no laser, or one that's too faint to find, a block may report the step or a fraction of it.
  Don't fold by a period of 180 ps or less unless your laser is that fast.
- In a block of a few thousand clicks, a laser that's barely found may be reported with a half, a third
  or a smaller fraction of its period.
- A sync channel that marks every Nth pulse can be reported as a laser that's N times as slow, and blind
  intervals are then in those periods. So can any slower rhythm on top of a laser of over 5.5 GHz.
- With such a sync channel, blocks can disagree, and some may give the tagger's step, or a period that nothing has.
- A clock that isn't the laser's, such as a marker on a channel of its own, can be reported as the laser.
- A lamp whose clicks go to hundreds of channels in strict rotation can get a made-up period. It then packs only
  about half a million clicks a second on one core.
- An overloaded detector fires at a pace of its own. If it gets more than about four photons a pulse, or
  a dozen in each blind interval, you may get a period that isn't the laser's, or plain gaps.
- The laser's period has to be more than four steps long. Otherwise you may get the step, a beat
  between the two, or plain gaps.

### The laser may be missed
These cases can cost a block its period, and a few bits a click:
- More than about three clicks in four are strays, or more than half if the decay fills much of the period.
- Several peaks have decays so long that together they fill the period almost evenly.
- The phase slips by about half a period within 128 clicks.
- Each channel clicks less than about once in a million pulses, or once in 50,000 if half are strays. Among
  hundreds of pixels whose cables differ, it's about once in 200,000.
- The light comes in bursts, and they're under about 50 pulses long, or have fewer than about five clicks each, or
  are never closer than a thousand times their length.
- The channels take turns, as behind a switch or a scanner. The period can then also be a little off.
- Frequent flushes leave a block about 100 clicks, or up to a few thousand if it has dozens of channels.
- Each pulse gives over about 128 clicks. With 80, some blocks already miss the laser.
- Buffers come a channel at a time, and each channel's own clicks are out of order too, as when the clock wraps.

### Pulses may not be the smallest coding
- Plain gaps can be smaller than pulses if a bright pulse is only a few steps wide, or if nearly every pulse gives a
  click, as with a sync on each. The block is then plain gaps, with no period, blind intervals or partners.
- A single wild time can cost a block of narrow, stepped pulses its period.
- **A large camera may have no period.** Pixels with under 512 clicks in a block share one set of tables, but for
  the 16 busiest. If their cables differ by much of the period, pulses save little. So from about 600 such pixels on,
  plain gaps or the tagger's steps can be smallest, and from about a thousand on they often are.

### The laser is found, but packing costs more
Buffers that come a channel at a time, with each channel in order, give the period and partners that the same clicks
would in order of time. They take up to three times as long to pack. They're larger by up to about two bits a click,
or by more if they part pairs, or if the laser drifts within a buffer of many channels.

A steady laser of 10 Hz or more isn't missed for being slow, and its blocks pack as evenly as a fast
one's. But its clicks are too sparse to follow a tagger's step that isn't whole picoseconds, so such a
step can cost them up to about six bits a click:
- A free-running step is only used if it's in sixteenths of a picosecond, as 78.125 ps is, and strays are on
  it too. With any other, a pulse that's a few steps wide is often smaller as plain gaps.
- Steps that are counted from each pulse may be used for the pulse's clicks, but not for strays.

## Blind intervals
A channel's next click is nearly always at least `blind_pulses` after its last.
A dim channel's `blind_pulses` is mostly chance, and can be hundreds or thousands for one that's never blind.

## Which partner is reported
**A channel's `partner` is one that fires after it, at one lag of 0 to 31 pulses, clearly more often than
their two rates would give by chance.** Chance is how often the two fire at a lag of one pulse more or
less, whichever is oftener. If a block has C of those, it needs over 16 + 6√C more at the lag itself. Of
several such channels, it's the one that beats chance by most. Within a pulse, both orders count, and two
channels are each other's partners if each comes second in a fair part of their pairs.

So independent detectors under a steady laser have none, at up to one click in five pulses each. The
limits are:
- It's a statistical test. Of 145,000 drawn blocks, two had a partner by luck, so trust one that recurs.
- A short block has fewer pairs to show. It takes at least 17 in one order.
- Only the channels that a block's `rhythm` lists have partners, or are partners. Those are its 16 busiest, and up to
  255 if they have 512 clicks in it. Any number of dimmer ones may fire too, but none of them is named, even if it
  would beat chance by most.
- From a lag of two pulses on, a pair only counts if no other click comes between. So in a bright light,
  a partner at the end of a long cable can be missed. So can one whose pairs are spread over several lags.
- Two channels that both keep a regular pace, as overloaded detectors do, need more pairs, since they stay
  in step by chance. Two that are perfectly regular are never partners.
- Light that varies from one pulse to the next makes detectors fire together, and they may be partners.
- The lags are in the period that was found. If that's wrong, partners can be too.
