// How the command line chooses a description, its platforms, and a record or a file.
import server/scenarios { read_file_bytes, run_command }
import ../main {
  convert_bytes, kestrel_to_heron, level_bits, refused, whole_bits, whole_level, with_description,
}

test "a missing description or platform is explained" with scenarios {
  with_description(level_bits, () => {
    expect run_command("layout missing {kestrel_to_heron}")
      == refused("missing: no such file or folder")
    expect run_command("layout d.bits --from kestrel --to owl")
      == refused("--to has to be one of: kestrel heron")
  })
}

test "a record has to be named if there are several" with scenarios {
  with_description(level_bits + `struct Door { u8 open; }`, () => {
    expect run_command("layout d.bits {kestrel_to_heron}")
      == refused("--record has to be one of: Enemy Door")
    expect run_command("layout d.bits {kestrel_to_heron} --record Door").stdout
      .starts_with("Door\n")
  })
}

test "--file has to name a file, and is only for convert, without --record" with scenarios {
  with_description(whole_bits, () => {
    expect convert_bytes(whole_level, "{kestrel_to_heron} --file Tile")
      == refused("--file has to be one of: Level")
    both = convert_bytes(whole_level, "{kestrel_to_heron} --file Level --record Tile")
    expect both.exit_code == 2 and both.stdout == ""
    expect both.stderr.contains("--file can't go with --record")
    drawn = run_command("{each("layout", "plan")} d.bits {kestrel_to_heron} --file Level")
    expect drawn.exit_code == 2 and drawn.stderr.contains("--file")
    expect run_command("convert d.bits in out {kestrel_to_heron}")
      == refused("--record has to be one of: Header Tile Enemy Door")
    expect read_file_bytes("out") is none
  })
}
