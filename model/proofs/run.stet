// Lemmas, and the terms that only the proofs of ../run.stet use.

part of run

// The lists have the run's clicks, and those before it.
spec fn Run.has_parts(self, batch: Batch, timing: Timing, start: Int) -> Bool {
  (every at in (if @starts_strip { margin } else { 0 })..margin + @count {
    @has_click(at, batch, timing, start + at - margin)
  })
    and if @starts_strip {
      @lanes[margin - 1] == 0
        and @pulses[margin - 1] == @pulses[margin]
        and @delays[margin - 1] == 0
    }
}

spec fn Run.has_click(self, at: Int, batch: Batch, timing: Timing, click: Int) -> Bool {
  require 0 <= at < padded_size

  parts = parts_of(batch, timing, click)
  0 <= click < batch.lanes.size
    and @lanes[at] == batch.lanes[click]
    and @pulses[at] == parts.pulse
    and if timing.pulses is not none {
      @delays[at] == parts.delay
        and if timing.steps is not none { @remainders[at] == parts.remainder }
    }
}

spec fn Run.gap(self, at: Int) -> Int {
  require 1 <= at < padded_size

  @pulses[at] -% @pulses[at - 1]
}

// This many of the skips, the delays and the remainders have their keys.
spec fn Run.has_keys(self, keys: Keys, skips: Int, delays: Int, remainders: Int) -> Bool {
  max(skips, max(delays, remainders)) <= run_size
    and (every i in 0..skips {
      @keys[Int(Column.skips)][i] == keys.of_skip(@kinds[margin + i], @kinds[margin + i - 1])
    })
    and (every i in 0..delays {
      @keys[Int(Column.delays)][i] == keys.of_delay(@kinds[margin + i], @kinds[margin + i - 1])
    })
    and (every i in 0..remainders {
      @keys[Int(Column.remainders)][i] == keys.lane(@kinds[margin + i])
    })
}

spec fn Run.has_groups(self, size: Int, bits: Int, chains_kinds: Bool, count: Int) -> Bool {
  1 <= size and size * count <= run_size and count <= run_size and every i in 0..count {
    @groups[i] == @group_at(margin + size * i, bits)
      and @keys[Int(Column.kinds)][i]
        == if chains_kinds { @kinds.get(margin + size * i - 1) else 0 } else { 0 }
  }
}

spec fn Run.group_at(self, at: Int, bits: Int) -> u16 {
  group_of(
    @kinds.get(at) else 0,
    @kinds.get(at + 1) else 0,
    @kinds.get(at + 2) else 0,
    @kinds.get(at + 3) else 0,
    bits,
  )
}

// A lane is ready a blind interval after its last click in the strip, or else from the start.
proof fn ready_after_last_click(given: Source, click: Size, lane: u8) {
  claim if click <= given.size() {
    given.ready(click, lane)
      == match given.batch.lanes[click.round_down(strip_size)..click].find_last(lane) {
        some(at) => given.parts(click.round_down(strip_size) + at).pulse
          +% (given.layout.blinds.get(lane) else 0)
        none => given.parts(click.round_down(strip_size)).pulse
      }
  }

  if click % strip_size != 0 { ready_after_last_click(given, click - 1, lane) }
}
