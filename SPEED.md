# Size and speed
These figures are for 100 million clicks each, on four cores of a Xeon with AVX-512, and vary by about a
quarter between runs. Speeds are in millions of clicks a second. A raw click is 96 bits. Each recording
replays a million clicks from [a simulated lab](demo/lab.stet). The Packer is pushed 10,000 clicks at a
time, and the Unpacker 64 KiB.

| Light | Tagger's step | Bits a click | `pack` | Packer | `unpack` | Unpacker |
|-|-|-:|-:|-:|-:|-:|
| Fluorescence | 1 ps | 20.7 | 120 | 55 | 245 | 130 |
| Fluorescence | 78.125 ps, free-running | 14.4 | 105 | 55 | 245 | 135 |
| Fluorescence | 16 ps from each pulse | 18.0 | 90 | 40 | 195 | 105 |
| Photon pairs | 1 ps | 14.2 | 105 | 50 | 200 | 120 |
| Photon pairs | 78.125 ps, free-running | 8.6 | 100 | 45 | 185 | 120 |
| Photon pairs | 16 ps from each pulse | 12.2 | 90 | 40 | 145 | 100 |
| 64 pixels | 1 ps | 21.3 | 50 | 25 | 180 | 105 |
| 64 pixels | 78.125 ps, free-running | 15.1 | 45 | 25 | 185 | 100 |
| 64 pixels | 16 ps from each pulse | 18.2 | 45 | 20 | 130 | 80 |
| A lamp | 1 ps | 21.7 | 125 | 65 | 335 | 135 |

All four use every core. On one, expect to pack 25 to 50 million a second, or half that with 64 pixels,
and to unpack 40 to 90 million. A laser among many strays takes a longer search, which can slow packing
on one core to 4 million a second, and take about 10 MB more. Several detectors that each fire at one
pulse in five, or a laser below 500 kHz, can take about half as long again to pack. Several peaks in a period, or
hundreds of pixels, can take about twice as long. [RHYTHM.md](RHYTHM.md#limits-on-finding-the-laser) gives the costs
of buffers that come a channel at a time, and of a lamp in strict rotation.

Frequent flushes are slow, since each short block is searched afresh. With a flush after every 1,000 clicks, expect to
pack about 2.5 million a second, and after every 100, about half a million.

## Memory
Streaming through a Packer and an Unpacker takes a process of 15 MB on one core, however long the
recording is. On four, its peak starts at about 20 MB and creeps up ever more slowly, to 43 MB after six
billion clicks. `pack` needs up to about 50 MB besides its clicks and bytes, and `unpack` almost nothing.
With hundreds of channels, packing can take about twice the memory.

## Windows
A window over everything takes up to about a quarter longer than `unpack`, mostly for its reading, and a
block at a time it's as fast as an Unpacker. Choosing channels can double that time. With delays it takes two
to four times as long, which on 64 pixels was 65 million clicks a second, or 35 million a block at a time. An
open recording holds about 100 bytes a block. From a cached file of 6.8 GB, with 20,000 blocks, opening took
15 ms, and a window of five million clicks 22 ms. Taken all at once, a window needs up to about 70 MB besides
its clicks. Hundreds of thousands of delays can make one over short blocks dozens of times as slow.

## Measuring your machine
This times 20 million clicks of each recording, and then just of those with "pixels" in their names:

    stet build bench/main.stet -o tmp/bench && tmp/bench 20 && tmp/bench 20 pixels
