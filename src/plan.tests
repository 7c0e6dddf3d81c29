import ./described { record_layouts }

const platforms = `
  platform b { byte_order = big; bit_order = low_first; word_bits = 32; straddle = no; max_align = 4; }
  platform l { byte_order = little; bit_order = low_first; word_bits = 32; straddle = no; max_align = 4; }
  `

fn steps(members: Str, from: Str, to: Str) -> List<Step> {
  layouts = record_layouts("{platforms} struct R \{ {members} }", from, to)
  build(layouts.from, layouts.to).steps
}

test "fields that move the same distance share a step, even across a byte swap" {
  expect steps("u32 a : 3; s32 b : 20; u32 c : 9;", "b", "l")
    == [Step { action: :move(0, 0, -32), mask: 0xffffffff_00000000, fields: ["a", "b", "c"] }]
}

test "single bytes aren't swapped and then swapped back" {
  expect steps("u8 a; u8 b; u8 c; u8 d;", "b", "l").size == 1
}

test "the same layout on both sides takes a step for each word" {
  expect steps("u32 a; s16 b; u16 c; u64 d;", "b", "b").map(step => (step.action, step.mask))
    == [(:move(0, 0, 0), u64.max_value()), (:move(1, 1, 0), u64.max_value())]
}

test "several narrowed fields share a check" {
  checks =
    steps("u16 a on b u8; u16 b on b u8;", "l", "b").filter(step => step.action is :check_zero(_))
  expect checks == [Step { action: :check_zero(0), mask: 0xff00_ff00, fields: ["a", "b"] }]
}
