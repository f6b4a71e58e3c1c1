// A slow and obvious decoder, written from FORMAT.md, that shares no code with the package.

import crc
import cursor { Cursor }
import photons { Click }
import xxh

pub fn unpack(bytes: [u8]) -> List<Click> {
  var input = cursor.new(bytes), clicks = List<Click>(), link: u64 = 0
  (is_older, is_latest) = (bytes.starts_with("PHO3"), bytes.starts_with("PHO5"))
  expect is_older or is_latest or bytes.starts_with("PHO4")
  loop {
    var header = copy input.bytes(if is_older { 24 } else { 28 })
    if is_latest and header.load_le32(12) > 0 { header.extend(input.bytes(24)) }
    body = input.bytes(header.load_le32(12))
    expect header[..4] == bytes[..4] and header.load_le64(4) == link
    if is_older {
      expect header.load_le32(16) == crc.crc32c(0, body)
      expect header.load_le32(20) == crc.crc32c(0, header[..20])
      link += 1
    } else {
      expect header.load_le64(16) == crc.crc64(0, body)
      expect header.load_le32(24) == crc.crc32c(0, header[..24])
      link = xxh.xxh64(header, 0)
    }

    if body.is_empty() { return clicks }
    block = read_block(body)
    if is_latest {
      times = block.map(click => click.time)
      expect header.load_le32(28) == block.size
      expect Int.wrap(header.load_le64(32)) == times.min()
      expect Int.wrap(header.load_le64(40)) == times.max()
      expect header.load_le32(48) == crc.crc32c(0, header[..48])
    }

    clicks += block
  }
}

pub type Header {
  lanes: Int,
  pub pulses: List<Span>,
  steps: List<Span>,
  pub coding: Int,
  flags: Int,
  blinds: List<Int>,
  codes: List<Code> = [],
}

pub fn Header.has(self, flag: Int) -> Bool { @flags & flag != 0 }
fn Header.lane_bits(self) -> Int { (@lanes - 1).bit_width() }
pub fn Header.kind_bits(self) -> Int { @lane_bits() + Int(@has(2)) }

fn Header.relations(self) -> Int {
  if @has(2) { 4 } else { 2 }
}

pub fn read_block(body: [u8]) -> List<Click> {
  var input = cursor.new(body)
  (count, start, tick) = (number(edit input), input.zigzag_varint(), number(edit input))
  channels = List.filled_by(number(edit input), _ => input.zigzag_varint())
  var rare = read_rare(edit input).reversed()
  has_shared_lane = not rare.is_empty()
  header = read_header(edit input, channels.size + Int(has_shared_lane), count)

  var clicks = List<Click>(), first_pulse = 0
  while clicks.size < count {
    first_pulse = first_pulse +% input.zigzag_varint()
    rare_left = rare.size - if has_shared_lane { number(edit input) } else { 0 }
    size = min(32_768, count - clicks.size)
    for (lane, t) in read_strip(header, input.length_prefixed(), first_pulse, clicks.size, size) {
      channel = channels.get(lane) else rare.pop() else panic("the rare channels ran out")
      clicks.push(Click { channel: i32(channel), time: start +% t *% tick })
    }

    expect rare.size == rare_left
  }

  expect input.is_at_end() and rare.is_empty()
  clicks
}

// Tells a test how a block was coded.
pub fn header_of(body: [u8]) -> Header {
  var input = cursor.new(body)
  (count, _, _) = (number(edit input), input.zigzag_varint(), number(edit input))
  channels = List.filled_by(number(edit input), _ => input.zigzag_varint())
  has_shared_lane = not read_rare(edit input).is_empty()
  read_header(edit input, channels.size + Int(has_shared_lane), count)
}

fn read_rare(edit input: Cursor) -> List<Int> {
  count = number(edit input)
  if count == 0 { return [] }
  var code = read_code(edit input, 1)
  var stack = stack_of(input.length_prefixed())
  var values = List<Int>()
  code.start(edit stack)
  while values.size < count {
    values += code.pop_run(edit stack, min(512, count - values.size), (_, _) => 0)
  }

  expect stack == [] and code.turns == [0, 0, 0, 0]
  values
}

fn read_header(edit input: Cursor, lanes: Int, count: Int) -> Header {
  coding = number(edit input)
  expect coding <= 4
  if coding == 3 { expect (1 << 26) <= number(edit input) <= (1 << 62) }
  for _ in 0..2 * lanes * Int(coding > 0) { _ = number(edit input) }
  pulses = read_spans(edit input, if coding > 0 { count } else { 0 })
  steps = read_spans(edit input, if coding is (2 | 4) { count } else { 0 })
  flags = number(edit input)
  blinds = List.filled_by(lanes * (flags & 1), _ => number(edit input))
  var header = Header { lanes, pulses, steps, coding, flags, blinds }

  key_counts = [
    if header.kind_bits() == 0 { 0 } else if header.has(4) { 1 << header.kind_bits() } else { 1 },
    header.relations() * if header.has(8) { lanes } else { 1 },
    if coding == 0 { 0 } else if header.has(2) { 3 * lanes } else { lanes },
    if coding is (2 | 4) { lanes } else { 0 },
  ]
  header.codes =
    key_counts.map(keys => if keys == 0 { Code {} } else { read_code(edit input, keys) })
  header
}

// Returns each click's lane, and its time in ticks.
fn read_strip(
  header: Header,
  bytes: [u8],
  first_pulse: Int,
  start: Int,
  count: Int,
) -> List<(Int, Int)> {
  var stack = stack_of(bytes), codes = copy header.codes, clicks = List<(Int, Int)>()
  for edit code in codes { code.start(edit stack) }

  var last_kind = 0, pulse = first_pulse, delay = 0, ready = List.filled(header.lanes, first_pulse)
  while clicks.size < count {
    size = min(512, count - clicks.size)
    kinds: List<Int> = [last_kind] + read_kinds(header, edit codes[0], edit stack, last_kind, size)
    lanes = List.filled_by(size, i => kinds[i + 1] % (1 << header.lane_bits()))
    same = List.filled_by(size, i => Int(lanes[i] == kinds[i] % (1 << header.lane_bits())))
    tie = List.filled_by(size, i => kinds[i + 1] >> header.lane_bits())
    skips = codes[1].pop_run(edit stack, size, (i, _) => {
      same[i] + 2 * tie[i] + if header.has(8) { header.relations() * lanes[i] } else { 0 }
    })

    delays =
      codes[2].pop_run(edit stack, size, (i, _) => lanes[i] + header.lanes * tie[i] * (1 + same[i]))
    remainders = codes[3].pop_run(edit stack, size, (i, _) => lanes[i])
    for i, lane in lanes {
      pulse = (if header.has(1) { max(pulse, ready[lane]) } else { pulse }) +% skips[i]
      if header.has(1) { ready[lane] = pulse +% header.blinds[lane] }
      delay = delays[i] +% if tie[i] == 1 and header.has(16 << same[i]) { delay } else { 0 }
      click = start + clicks.size
      flash = time_at(header.pulses, click, pulse)
      t = if header.coding == 4 {
        flash +% time_at(header.steps, click, delay)
      } else {
        time_at(header.steps, click, flash +% delay)
      }

      clicks.push((lane, t +% remainders[i]))
    }

    last_kind = kinds[size]
  }

  expect stack == [] and codes.all(code => code.turns == [0, 0, 0, 0])
  clicks
}

fn read_kinds(
  header: Header,
  edit code: Code,
  edit stack: List<u8>,
  last_kind: Int,
  count: Int,
) -> List<Int> {
  bits = header.kind_bits()
  size = if bits <= 1 { 4 } else if bits <= 3 { 2 } else { 1 }
  groups = code.pop_run(edit stack, count.ceil_div(size), (_, last_group) => {
    if header.has(4) {
      last_group.map(group => group >> (bits * (size - 1))) else last_kind
    } else {
      0
    }
  })

  List.filled_by(count, i => (groups[i / size] >> (bits * (i % size))) % (1 << bits))
}

pub type Span {
  pub end: Int = 0,
  pulse: Int = 0,
  time: Int = 0,
  sixteenths: Int = 0,
  period: Int = 1 << 26,
}

fn Span.time_of(self, pulse: Int) -> Int {
  exact = i128(pulse -% @pulse) * @period + @sixteenths * (1 << 20)
  @time +% Int.wrap(exact.floor_div(1 << 24))
}

fn time_at(spans: [Span], click: Int, pulse: Int) -> Int {
  spans.first_where(span => click < span.end)?.time_of(pulse) else pulse
}

fn read_spans(edit input: Cursor, count: Int) -> List<Span> {
  var spans = List<Span>(), last = Span {}
  while last.end < count {
    head = number(edit input)
    period = last.period + input.zigzag_varint()
    pulse = last.pulse +% input.zigzag_varint()
    time = last.time_of(pulse) +% input.zigzag_varint()
    last = Span { end: last.end + head / 16 + 1, pulse, time, sixteenths: head % 16, period }
    spans.push(last)
  }

  spans
}

// A state with no `width` is the escape's.
type State { symbol: Int = 0, low: Int = 0, width: Int? = none, rank: Int = 0 }

// A column that's left out has no tables, and gives zeros.
type Code {
  bits: Int = 0,
  usual: Int? = none,
  tables: List<List<State>> = [],
  turns: List<Int> = [],
}

fn read_code(edit input: Cursor, keys: Int) -> Code {
  head = number(edit input)
  expect head / 2 <= 12 and keys << (head / 2) <= 1 << 18
  usual = if head % 2 == 1 { input.zigzag_varint() } else { none }
  Code {
    bits: head / 2,
    usual,
    tables: List.filled_by(keys, _ => read_table(edit input, 1 << (head / 2))),
  }
}

fn read_table(edit input: Cursor, size: Int) -> List<State> {
  var taken = List<State>(), ranks = List<Int>(), end = 0
  for symbol in 0..number(edit input) {
    head = number(edit input)
    low = if head % 2 == 1 { end +% input.zigzag_varint() } else { end }
    ranks.push(number(edit input))
    taken.grow_by(ranks[symbol], State { symbol, low, width: head / 2 })
    end = Int.wrap(i128(low) + (i128(1) << (head / 2)))
  }

  ranks.push(size - taken.size)
  taken.grow_to(size, State { symbol: ranks.size - 1 })
  var states = List.filled(size, State {})
  for i, state in taken { states[i * ((size / 2 + size / 8 + 3) | 1) % size] = state }
  for edit state in states {
    state.rank = ranks[state.symbol]
    ranks[state.symbol] += 1
  }

  states
}

fn Code.start(edit self, edit stack: List<u8>) {
  @turns = List.filled_by(4, _ => pop(edit stack, @bits))
}

// `key_of` is given a number's place in the run, and the number before it.
fn Code.pop_run(
  edit self,
  edit stack: List<u8>,
  count: Int,
  key_of: fn(Int, Int?) -> Int,
) -> List<Int> {
  if @tables.is_empty() { return List.filled(count, 0) }
  if @usual is some(usual) and pop(edit stack, 1) == 1 { return List.filled(count, usual) }

  var values = List<Int>()
  for i in 0..count {
    state = @tables[key_of(i, values.last())][@turns[i % 4]]
    if state.width is some(width) {
      values.push(state.low +% pop(edit stack, width))
    } else {
      width = pop(edit stack, 6) + 1
      zigzag = i128(u64.wrap(pop(edit stack, width)))
      values.push(Int(if zigzag % 2 == 0 { zigzag / 2 } else { -(zigzag + 1) / 2 }))
    }

    shift = @bits + 1 - state.rank.bit_width()
    @turns[i % 4] = (state.rank << shift) + pop(edit stack, shift) - (1 << @bits)
  }

  values
}

fn stack_of(bytes: [u8]) -> List<u8> {
  var stack = bytes.flat_map(byte => List.filled_by(8, i => (byte >> (7 - i)) & 1))
  while stack.pop() == 0 {}
  stack
}

fn pop(edit stack: List<u8>, count: Int) -> Int {
  var value = 0
  for bit in 0..count {
    value |= Int(stack.pop() else panic("the bits ran out")) <<% bit
  }

  value
}

fn number(edit input: Cursor) -> Int { Int(input.varint()) }
