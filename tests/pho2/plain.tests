// A slow and obvious decoder, written from FORMAT-PHO2.md, that shares no code with the package.

import crc
import cursor { Cursor }
import photons { Click }

pub fn unpack(bytes: [u8]) -> List<Click> {
  var input = cursor.new(bytes), clicks = List<Click>(), frames = 0
  loop {
    header = input.bytes(24)
    body = input.bytes(header.load_le32(12))
    expect header[..4] == "PHO2".bytes and header.load_le64(4) == frames
    expect header.load_le32(16) == crc.crc32c(0, body)
    expect header.load_le32(20) == crc.crc32c(0, header[..20])
    if body.is_empty() { return clicks }
    clicks += read_block(body)
    frames += 1
  }
}

// A click's lane, and its time in ticks.
type Event { lane: Int = 0, t: Int = 0, pulse: Int = 0, delay: Int = 0 }

fn read_block(body: [u8]) -> List<Click> {
  var input = cursor.new(body)
  (count, start, tick) = (number(edit input), input.zigzag_varint(), number(edit input))
  channels = List.filled_by(number(edit input), _ => input.zigzag_varint())
  var others = read_column(edit input)
  events = match number(edit input) {
    0 => read_gaps(edit input, channels.size + 1, count)
    1 => read_pulses(edit input, channels.size + 1, count)
    2 => read_pulses_in_steps(edit input, channels.size + 1, count)
    3 => {
      expect (1 << 26) <= number(edit input) <= (1 << 62)
      read_pulses(edit input, channels.size + 1, count)
    }
    else => panic("there's no such coding")
  }

  expect input.is_at_end()
  events.map(event => {
    Click {
      channel: i32(channels.get(event.lane) else others.draw()),
      time: start +% event.t *% tick,
    }
  })
}

fn read_gaps(edit input: Cursor, lanes: Int, count: Int) -> List<Event> {
  var columns = read_columns(edit input, lanes, 3), last = Event {}
  List.filled_by(count, _ => {
    lane = columns[last.lane][0].draw()
    last = Event { lane, t: last.t +% columns[lane][if lane == last.lane { 2 } else { 1 }].draw() }
    last
  })
}

fn read_pulses(edit input: Cursor, lanes: Int, count: Int) -> List<Event> {
  spans = read_spans(edit input, count)
  with_times(read_arrivals(edit input, lanes, count), spans)
}

fn read_pulses_in_steps(edit input: Cursor, lanes: Int, count: Int) -> List<Event> {
  counted = read_pulses(edit input, lanes, count)
  spans = read_spans(edit input, count)
  var remainders = read_columns(edit input, lanes, 1)
  events = counted.map(event => {
    Event { lane: event.lane, pulse: event.t, delay: remainders[event.lane][0].draw() }
  })

  with_times(events, spans)
}

fn read_spans(edit input: Cursor, count: Int) -> List<(Int, Int, Int)> {
  var spans = List<(Int, Int, Int)>()
  while spans.sum(span => span.0) < count {
    spans.push((number(edit input), input.zigzag_varint(), input.zigzag_varint()))
  }

  spans
}

fn with_times(take events: List<Event>, spans: [(Int, Int, Int)]) -> List<Event> {
  var done = 0, period = 0
  for (clicks, change, lead) in spans {
    period += change
    before = events.get(done - 1) else Event {}
    for edit event in events[done..done + clicks] {
      exact = i128(event.pulse -% before.pulse) * period - i128(lead) * (1 << 20)
      event.t = before.t +% Int.wrap(exact.floor_div(1 << 24)) +% event.delay
    }

    done += clicks
  }

  events
}

fn read_arrivals(edit input: Cursor, lanes: Int, count: Int) -> List<Event> {
  habits = List.filled_by(lanes, _ => (number(edit input), number(edit input)))
  var columns = read_columns(edit input, lanes, 10)
  var last = Event {}, last_of = List.filled(lanes, Event {}), ready = List.filled(lanes, 0)
  var due: Event? = none
  List.filled_by(count, _ => {
    lane = columns[last.lane][if due is none { 0 } else { 1 }].draw()
    edit own = columns[lane]
    pulse = if due?.lane == lane {
      last.pulse +% own[4].draw()
    } else if ready[lane] > last.pulse {
      ready[lane] +% own[3].draw()
    } else {
      last.pulse +% own[2].draw()
    }

    completes_pair = due == Event { lane, pulse }
    delay = if completes_pair {
      if own[8].values.is_empty() { last.delay +% own[9].draw() } else { own[8].draw() }
    } else if pulse == last_of[lane].pulse {
      if own[6].values.is_empty() { last_of[lane].delay +% own[7].draw() } else { own[6].draw() }
    } else {
      own[5].draw()
    }

    (blind, code) = habits[lane]
    ready[lane] = pulse +% blind
    partner = Event { lane: (code - 1) / 32, pulse: pulse +% (code - 1) % 32 }
    is_due = code > 0 and not completes_pair and ready[partner.lane] <= partner.pulse
    due = if is_due { partner } else { none }
    last = Event { lane, pulse, delay }
    last_of[lane] = last
    last
  })
}

type Column { values: List<Int> = [], drawn: Int = 0 }

fn Column.draw(edit self) -> Int {
  @drawn += 1
  @values[@drawn - 1]
}

fn read_columns(edit input: Cursor, lanes: Int, each_has: Int) -> List<List<Column>> {
  List.filled_by(lanes, _ => List.filled_by(each_has, _ => read_column(edit input)))
}

type State { bin: Int = 0, low: Int = 0, width: Int = 0, rank: Int = 0 }

fn read_column(edit input: Cursor) -> Column {
  count = number(edit input)
  if count == 0 { return Column {} }
  table_bits = number(edit input)
  states = read_table(edit input, 1 << table_bits)

  var stack = input.length_prefixed().flat_map(byte => List.filled_by(8, i => (byte >> i) & 1))
  while stack.pop() == 0 {}
  var turns = List.filled_by(4, _ => pop(edit stack, table_bits)).reversed()
  values = List.filled_by(count, i => {
    state = states[turns[i % 4]]
    value = state.low +% pop(edit stack, state.width)
    var rank = state.rank
    while rank < states.size { rank = 2 * rank + pop(edit stack, 1) }
    turns[i % 4] = rank - states.size
    value
  })

  expect stack == [] and turns == [0, 0, 0, 0]
  Column { values }
}

fn read_table(edit input: Cursor, size: Int) -> List<State> {
  var states = List.filled(size, State {}), ranks = List<Int>(), taken = 0, end = 0
  while taken < size {
    head = number(edit input)
    low = if head % 2 == 1 { end +% input.zigzag_varint() } else { end }
    weight = number(edit input)
    for i in taken..taken + weight {
      states[i * ((size / 2 + size / 8 + 3) | 1) % size] = State {
        bin: ranks.size,
        low,
        width: head / 2,
      }
    }

    ranks.push(weight)
    taken += weight
    end = Int.wrap(i128(low) + (i128(1) << (head / 2)))
  }

  for edit state in states {
    state.rank = ranks[state.bin]
    ranks[state.bin] += 1
  }

  states
}

fn pop(edit stack: List<u8>, count: Int) -> Int {
  var value = 0
  for _ in 0..count {
    value = (value <<% 1) | Int(stack.pop() else panic("the bits ran out"))
  }

  value
}

fn number(edit input: Cursor) -> Int { Int(input.varint()) }
