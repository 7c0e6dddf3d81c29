// Gathers lines and prints them in blocks. It can also stamp out copies of a line that differ only
// in two rising numbers, as when every record in a file has the same stray bits.
import io

part proofs/printer

// A number in a line, whose last digit is just before the byte `end`.
pub data Counter { end: Size, value: Size, step: Size where it > 0 }

// A file takes writes fastest if they end at multiples of a large power of two, so that's where
// blocks are cut, even in the middle of a line. `buffer` is as long as it has ever had to be.
pub type Printer {
  block_bytes: Size,
  buffer: List<u8> = [],
  used: Size = 0,
  pub readonly printed: Int,
  pub readonly sent: ProofOnly<List<u8>> = proof_only([]),
}
  claim @used <= @buffer.size

// `printed` is how many bytes went before this printer's, so that its blocks still end where they
// should.
pub fn Printer.new(block_bytes: Size, printed: Int = 0) -> Printer {
  claim result.text() == [] and result.sent == []

  Printer { block_bytes, printed }
}

// All that has been added, whether or not it has been printed yet.
pub spec fn Printer.text(self) -> [u8] { @sent + @buffer[..min(@used, @buffer.size)] }

// The line has the counters' values in decimal, in that order.
pub spec fn shows(line: [u8], counters: [Counter; 2]) -> Bool {
  0 <= counters[0].start()
    and counters[0].end <= counters[1].start()
    and counters[1].end <= line.size
    and line[counters[0].start()..counters[0].end] == decimal(counters[0].value)
    and line[counters[1].start()..counters[1].end] == decimal(counters[1].value)
}

pub spec fn Counter.start(self) -> Int { @end - decimal(@value).size }

// The line as it reads after its counters have taken this many steps.
pub spec fn stepped(line: [u8], counters: [Counter; 2], steps: Int) -> [u8] {
  require shows(line, counters), steps >= 0

  line[..counters[0].start()]
    + decimal(counters[0].value + steps * counters[0].step)
    + line[counters[0].end..counters[1].start()]
    + decimal(counters[1].value + steps * counters[1].step)
    + line[counters[1].end..]
}

pub spec fn copies(line: [u8], counters: [Counter; 2], count: Int) -> [u8] {
  require shows(line, counters)

  if count <= 0 {
    []
  } else {
    copies(line, counters, count - 1) + stepped(line, counters, count - 1)
  }
}

const four_digits: List<u32> = List.filled_by(10_000, n => n.zero_pad(4).bytes.load_le32(0))

pub fn Printer.add(edit self, line: [u8], print: fn([u8]) fails io.Error) {
  claim if succeeds { @text() == (old self).text() + line }

  @make_room(line.size)
  @buffer[@used..@used + line.size].copy_from(line)
  @used += line.size
  @print_whole_blocks(print)
}

// Adds the line, and then copies in which the counters go up by their steps. It may stop short of
// `wanted` lines in all, and returns how many it added.
pub fn Printer.add_copies(
  edit self,
  line: [u8],
  counters: [Counter; 2],
  wanted: Size,
  print: fn([u8]) fails io.Error,
) -> Size {
  require wanted > 0, line.size >= 32
  proved require shows(line, counters)
  claim if succeeds { 0 < result <= wanted }
  claim if succeeds {
    @text() == (old self).text() + copies(line, counters, result)
  }

  count = if wanted == 1 {
    1
  } else {
    in_block = (@block_end() - @used).ceil_div(line.size)
    min(min(wanted, in_block), min(counters[0].easy_count(), counters[1].easy_count()))
  }

  if count <= 1 {
    @add(line, print)
    return 1
  }

  @make_room(count * line.size)
  stamp(line, counters[0], counters[1], count, edit @buffer[@used..])
  proof stamping_makes_copies(line, counters, count, @buffer[@used..])
  @used += count * line.size
  @print_whole_blocks(print)
  count
}

pub fn Printer.flush(edit self, print: fn([u8]) fails io.Error) {
  claim if succeeds { @sent == (old self).text() and @text() == @sent }

  if @used > 0 { @print_first(@used, print) }
}

// How many values, from this one on, differ only in their last four digits.
fn Counter.easy_count(self) -> Int {
  claim every count in 2..=result { @is_easy(count) }

  if @value < 1000 { 1 } else { (10_000 - @value % 10_000).ceil_div(@step) }
}

// A line's last piece of 32 bytes overlaps the one before it.
simd fn stamp(line: [u8], first: Counter, second: Counter, count: Size, edit out: [u8]) {
  require line.size >= 32, 4 <= first.end <= line.size, 4 <= second.end <= line.size
  claim are_stamped(line, first, second, count, out) and count * line.size <= out.size

  var first_digits = first.value % 10_000, second_digits = second.value % 10_000, at = 0
  for index in 0..count {
    invariant at == index * line.size
      and at <= out.size
      and are_stamped(line, first, second, index, out)
    invariant first_digits == first.value % 10_000 + index * first.step
    invariant second_digits == second.value % 10_000 + index * second.step

    spec before = out
    out.prefetch(at + 1024)
    edit target = out[at..at + line.size]
    var start = 0
    while start < line.size - 32 {
      invariant start <= line.size and every byte in 0..start { target[byte] == line[byte] }

      copy_32(line, start, edit target)
      start += 32
    }

    copy_32(line, line.size - 32, edit target)
    prove target == line
    target.store_le32(first.end - 4, four_digits[first_digits])
    target.store_le32(second.end - 4, four_digits[second_digits])
    proof the_table_has_the_digits(first_digits)
    proof the_table_has_the_digits(second_digits)
    prove every byte in 0..line.size {
      target[byte] == stamped_byte(line, first, second, index, byte)
    }

    proof a_stamp_adds_a_line(line, first, second, index, before, out)
    first_digits += first.step
    second_digits += second.step
    at += line.size
  }
}

inline fn copy_32(from: [u8], at: Size, edit to: [u8]) {
  require at + 32 <= from.size, to.size == from.size
  claim every byte in 0..to.size {
    to[byte] == if at <= byte < at + 32 { from[byte] } else { (old to)[byte] }
  }

  var bytes = [u8(0); 32]
  for k in 0..32 { bytes[k] = from[at + k] }
  for k in 0..32 { to[at + k] = bytes[k] }
}

fn Printer.make_room(edit self, size: Size) {
  claim @text() == (old self).text() and @used == old @used and @used + size <= @buffer.size

  if @buffer.size < @used + size { @buffer.grow_to(@used + size, 0) }
}

// Where in the buffer the current block ends.
fn Printer.block_end(self) -> Size { @block_bytes - @printed % @block_bytes }

fn Printer.print_whole_blocks(edit self, print: fn([u8]) fails io.Error) {
  claim if succeeds { @text() == (old self).text() }

  if @used >= @block_end() {
    @print_first(@used - (@printed + @used) % @block_bytes, print)
  }
}

fn Printer.print_first(edit self, size: Size, print: fn([u8]) fails io.Error) {
  claim if succeeds { @text() == (old self).text() and @used == old @used - size }

  send(@buffer[..size], edit @sent, print)
  @buffer.copy_items(size, 0, @used - size)
  @used -= size
  @printed += size
}

// This is the only call of `print`, so `sent` is all that it was given.
inline fn send(bytes: [u8], edit sent: ProofOnly<List<u8>>, print: fn([u8]) fails io.Error) {
  print(bytes)
  sent = proof_only(sent + bytes)
}
