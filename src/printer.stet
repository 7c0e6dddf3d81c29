// Gathers lines and prints them in blocks. It can also stamp out copies of a line that differ only
// in two rising numbers, as when every record in a file has the same stray bits.
import io

// A number in a line, whose last digit is just before the byte `end`.
pub data Counter { end: Size, value: Size, step: Size where it > 0 }

// A file takes writes fastest if they end at multiples of a large power of two, so that's where
// blocks are cut, even in the middle of a line. `buffer` is as long as it has ever had to be.
pub type Printer { block_bytes: Size, buffer: List<u8> = [], used: Size = 0, printed: Int = 0 }

pub fn Printer.new(block_bytes: Size) -> Printer { Printer { block_bytes } }

const four_digits: List<u32> = List.filled_by(10_000, n => n.zero_pad(4).bytes.load_le32(0))

pub fn Printer.add(edit self, line: [u8], print: fn([u8]) fails io.Error) {
  @make_room(line.size)
  @buffer[@used..@used + line.size].copy_from(line)
  @used += line.size
  @print_whole_blocks(print)
}

// Adds the line, and then copies in which the counters go up by their steps. It may stop short of
// `wanted` lines in all, and returns how many it added.
pub fn Printer.add_copies(
  edit self,
  line: [u8],
  counters: [Counter; 2],
  wanted: Size,
  print: fn([u8]) fails io.Error,
) -> Size {
  require wanted > 0, line.size >= 32
  claim if succeeds { 0 < result <= wanted }

  count = if wanted == 1 {
    1
  } else {
    in_block = (@block_end() - @used).ceil_div(line.size)
    min(min(wanted, in_block), min(counters[0].easy_count(), counters[1].easy_count()))
  }

  if count <= 1 {
    @add(line, print)
    return 1
  }

  @make_room(count * line.size)
  stamp(line, counters[0], counters[1], count, edit @buffer[@used..])
  @used += count * line.size
  @print_whole_blocks(print)
  count
}

pub fn Printer.flush(edit self, print: fn([u8]) fails io.Error) {
  if @used > 0 { @print_first(@used, print) }
}

// How many values, from this one on, differ only in their last four digits.
fn Counter.easy_count(self) -> Int {
  if @value < 1000 { 1 } else { (10_000 - @value % 10_000).ceil_div(@step) }
}

// A line's last piece of 32 bytes overlaps the one before it.
simd fn stamp(line: [u8], first: Counter, second: Counter, count: Size, edit out: [u8]) {
  require line.size >= 32, 4 <= first.end <= line.size, 4 <= second.end <= line.size

  var first_digits = first.value % 10_000, second_digits = second.value % 10_000, at = 0
  for _ in 0..count {
    out.prefetch(at + 1024)
    edit target = out[at..at + line.size]
    var start = 0
    while start < line.size - 32 {
      copy_32(line, start, edit target)
      start += 32
    }

    copy_32(line, line.size - 32, edit target)
    target.store_le32(first.end - 4, four_digits[first_digits])
    target.store_le32(second.end - 4, four_digits[second_digits])
    first_digits += first.step
    second_digits += second.step
    at += line.size
  }
}

inline fn copy_32(from: [u8], at: Size, edit to: [u8]) {
  require at + 32 <= from.size, to.size == from.size

  var bytes = [u8(0); 32]
  for k in 0..32 { bytes[k] = from[at + k] }
  for k in 0..32 { to[at + k] = bytes[k] }
}

fn Printer.make_room(edit self, size: Size) {
  if @buffer.size < @used + size { @buffer.grow_to(@used + size, 0) }
}

// Where in the buffer the current block ends.
fn Printer.block_end(self) -> Size { @block_bytes - @printed % @block_bytes }

fn Printer.print_whole_blocks(edit self, print: fn([u8]) fails io.Error) {
  if @used >= @block_end() {
    @print_first(@used - (@printed + @used) % @block_bytes, print)
  }
}

fn Printer.print_first(edit self, size: Size, print: fn([u8]) fails io.Error) {
  print(@buffer[..size])
  @buffer.copy_items(size, 0, @used - size)
  @used -= size
  @printed += size
}
