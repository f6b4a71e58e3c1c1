# The tests
Stet gives the two folders their names, and they do different jobs:
- **tests/** has the tests of whole recordings, which `stet test` runs along with the .tests file beside each module.
- **test/** has scripts, which only `stet test --scripts` runs. They build programs, to check what a test can't:
  memory, the number of cores, very long recordings, and the examples in the docs.

Look in helpers/ before you write a helper. A program can only import the .stet files there.

| File in helpers/ | What it's for |
|-|-|
| draws.stet | Drawing numbers, and timing a steady laser's pulses |
| lights.stet | Fixed light with two peaks or a herald, and putting any light in buffers |
| samples.tests | The sample of 10,000 clicks, and a recording in each format |
| packing.tests | Packing clicks, and checking each block's period and size |
| reading.tests | Unpacking bytes, and expecting a refusal |
| frames.tests | Taking recordings apart, and forging them with good checksums |
| shelf.tests | Opening a recording on a stand-in for a disk, which notes what's read |
| window_rules.tests | The tests' own rules for a window |
| batches.tests | Turning clicks into a Batch, for the tests of one module |
| memory.stet | Measuring a program's peak memory |

Simulated detectors and taggers are in [demo/lab.stet](../demo/lab.stet).

plain.tests is a plain decoder, and pho2/ is the plain packer of the second format. Like window_rules.tests, they check
the package, so they mustn't share its code. stored/ and pho1.bin hold recordings that earlier versions wrote, and
store/ is the program that adds to them. The programs in long_windows/ and same_bytes/ are built by scripts in test/.
