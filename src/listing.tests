import random
import ./described { record_layouts }
import ./model { make_world }
import ./plan { Action, build }

// Returns the number in a word such as `in3`, `sign(in3,` or `12)`.
fn number_in(word: Str) -> Int {
  word.trim_chars(ascii_set_where(c => not c.is_digit())).to_int() else panic("{word} has a number")
}

// Reads one line of a listing as a person would.
fn read_step(line: Str) -> Step {
  (formula, names) = line.cut_text("  ")
  words = formula.words().list()
  hex = words.first_where(word => word.starts_with("0x")) else panic("a step has a mask")
  action: Action = match words[..] {
    ["stray", "bits", "if", from, "&", _] => :check_padding(number_in(from))
    ["too", "wide", "if", from, "&", _] => :check_zero(number_in(from))
    ["too", "wide", "if", from, "^", word, bit, "&", _] =>
      :check_sign(WordBit { word: number_in(word), bit: number_in(bit) }, number_in(from))
    [to, "|=", from, "&", _] => :move(number_in(from), number_in(to), 0)
    [to, "|=", from, "&", _, "<<", shift] => :move(number_in(from), number_in(to), number_in(shift))
    [to, "|=", from, "&", _, ">>", shift] =>
      :move(number_in(from), number_in(to), -number_in(shift))
    [to, "|=", word, bit, "&", _] =>
      :fill(WordBit { word: number_in(word), bit: number_in(bit) }, number_in(to))
    else => panic("can't read {line}")
  }

  var mask: u64 = 0
  for digit in hex[2..18].bytes {
    mask = mask * 16 + u64(digit.to_digit(16) else panic("a mask is in hex"))
  }

  Step { action, mask, fields: (names else "").words().map(name => copy name) }
}

test "a listing has each of the plan's steps once" (seed: Int) {
  var rng = random.new(seed)
  layouts = record_layouts(make_world(edit rng).text)
  built = build(layouts.from, layouts.to)
  listed = list(built).split_text("\n\n").list()[1].lines().map(line => read_step(line))
  expect listed.size == built.steps.size and built.steps.all(step => listed.has(step))
}
