// What the tests in commands/ share. They run the real main on a simulated machine.
import codec
import server/scenarios { CommandResult, run_command, write_file }

pub const level_bits: Str = embed "../examples/level.bits"
pub const whole_bits: Str = embed "../examples/whole.bits"
pub const kestrel_to_heron = "--from kestrel --to heron"

// A test's own description starts with these platforms. Old is big-endian, and new little-endian.
pub fn platforms(old_rules: Str, new_rules: Str) -> Text {
  """
    platform old \{ byte_order = big; bit_order = high_first; {old_rules} }
    platform new \{ byte_order = little; bit_order = low_first; {new_rules} }

    """
}

pub const kestrel_rules = "word_bits = 16; straddle = yes; max_align = 2;"
pub const heron_rules = "word_bits = declared; straddle = no; max_align = 4;"
pub const old_to_new = "--from old --to new"

// Runs a scene on a machine that has this description in d.bits.
pub fn with_description(text: [u8], scene: fn()) {
  scenarios.run(main, autostart: false, () => {
    write_file("d.bits", text)
    scene()
  })
}

// Converts the file `in` to `out`. The simulated machine can't name a pipe, so the scripts in test/
// try those.
pub fn convert_bytes(input: [u8], options: Str) -> CommandResult {
  write_file("in", input)
  run_command("convert d.bits in out {options}")
}

pub fn hex(text: Str) -> List<u8> { codec.from_hex(text.replace(" ", "")) else panic("it's hex") }

pub fn refused(message: Str) -> CommandResult {
  CommandResult { exit_code: 2, stderr: "repack: {message}\n" }
}

// Worked out by hand from the drawing: kind 3, awake, x -2, y 5, mood -3 and gold 1000.
pub const old_enemy: List<u8> = [0x1f, 0xff, 0x80, 0x17, 0x40, 0, 0, 0, 0x03, 0xe8]
pub const new_enemy: List<u8> = [0xa3, 0xff, 0x17, 0, 0x7d, 0, 0, 0, 0xe8, 0x03, 0, 0]

// The same, with 70000 gold, and then with something in its padding.
pub const rich_enemy: List<u8> = [0x1f, 0xff, 0x80, 0x17, 0x40, 0, 0, 0x01, 0x11, 0x70]
pub const dirty_enemy: List<u8> = [0x1f, 0xff, 0x80, 0x17, 0x41, 0xcd, 0, 0, 0x03, 0xe8]

pub const whole_level: [u8] = embed "../examples/whole.bin"
