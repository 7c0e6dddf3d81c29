// Stamping a number's last four digits gives its decimal form, as long as the rest don't change.
part of printer

spec fn Counter.is_easy(self, count: Int) -> Bool {
  @value >= 1000 and @value % 10_000 + (count - 1) * @step < 10_000
}

// One of a number's last four digits, counting from the left.
spec fn digit_of_four(number: Int, at: Int) -> Int {
  48 + match at {
    0 => number / 1000 % 10
    1 => number / 100 % 10
    2 => number / 10 % 10
    else => number % 10
  }
}

fn word_of_digits(number: Int) -> Int {
  0x30303030
    + number / 1000 % 10
    + number / 100 % 10 * 0x100
    + number / 10 % 10 * 0x10000
    + number % 10 * 0x1000000
}

const is_table_right: Bool =
  four_digits == List.filled_by(10_000, number => u32(word_of_digits(number)))

proof fn the_table_has_the_digits(number: Int) {
  require 0 <= number < 10_000

  claim every at in 0..4 {
    byte_of(four_digits[number], at) == digit_of_four(number, at)
  }

  prove is_table_right
  prove four_digits[number] == word_of_digits(number)
}

spec fn stamped_byte(line: [u8], first: Counter, second: Counter, index: Int, at: Int) -> Int {
  if second.end - 4 <= at < second.end {
    digit_of_four(second.value % 10_000 + index * second.step, at - second.end + 4)
  } else if first.end - 4 <= at < first.end {
    digit_of_four(first.value % 10_000 + index * first.step, at - first.end + 4)
  } else {
    line.get(at) else 0
  }
}

spec fn are_stamped(line: [u8], first: Counter, second: Counter, count: Int, out: [u8]) -> Bool {
  every index in 0..count {
    every at in 0..line.size {
      out.get(index * line.size + at) is some(byte)
        and byte == stamped_byte(line, first, second, index, at)
    }
  }
}

proof fn a_stamp_adds_a_line(
  line: [u8],
  first: Counter,
  second: Counter,
  index: Int,
  before: [u8],
  after: [u8],
) {
  spec start = index * line.size

  require index >= 0, start + line.size <= after.size, after.size == before.size
  require are_stamped(line, first, second, index, before), after[..start] == before[..start]
  require every at in 0..line.size {
    after[start + at] == stamped_byte(line, first, second, index, at)
  }

  claim are_stamped(line, first, second, index + 1, after)
}

proof fn only_four_digits_change(counter: Counter, steps: Int) {
  require steps >= 0, counter.is_easy(steps + 1)

  spec was = decimal(counter.value)
  spec now = decimal(counter.value + steps * counter.step)
  claim was.size >= 4 and now.size == was.size
  claim every at, byte in now {
    byte
      == if at < now.size - 4 {
        was[at]
      } else {
        digit_of_four(counter.value % 10_000 + steps * counter.step, at - now.size + 4)
      }
  }

  a_decimal_ends_in_four_digits(counter.value / 10_000, counter.value % 10_000)
  a_decimal_ends_in_four_digits(
    counter.value / 10_000,
    counter.value % 10_000 + steps * counter.step,
  )
}

proof fn a_decimal_ends_in_four_digits(high: Int, low: Int) {
  require high >= 0, 0 <= low < 10_000, high * 10_000 + low >= 1000

  spec number = high * 10_000 + low
  spec front = if high > 0 { decimal(high) } else { [] }
  claim decimal(number).size == front.size + 4
  claim every at, byte in decimal(number) {
    byte == if at < front.size { front[at] } else { digit_of_four(low, at - front.size) }
  }

  prove decimal(number) == decimal(number / 10) + [u8(48 + low % 10)]
}

proof fn a_stamped_line_has_stepped(line: [u8], counters: [Counter; 2], steps: Int) {
  require shows(line, counters),
    steps >= 0,
    counters[0].is_easy(steps + 1),
    counters[1].is_easy(steps + 1)

  claim stepped(line, counters, steps).size == line.size
  claim every at, byte in stepped(line, counters, steps) {
    byte == stamped_byte(line, counters[0], counters[1], steps, at)
  }

  only_four_digits_change(counters[0], steps)
  only_four_digits_change(counters[1], steps)
}

proof fn stamping_makes_copies(line: [u8], counters: [Counter; 2], count: Int, out: [u8]) {
  require shows(line, counters), count >= 0, count * line.size <= out.size
  require counters[0].is_easy(count), counters[1].is_easy(count)
  require are_stamped(line, counters[0], counters[1], count, out)
  decreases count

  claim out[..count * line.size] == copies(line, counters, count)

  if count > 0 {
    stamping_makes_copies(line, counters, count - 1, out)
    a_stamped_line_has_stepped(line, counters, count - 1)
  }
}
