// Converts a whole file, a batch at a time, and prints the findings as it goes.
import io
import ./engine
import ./findings { Reporter, Tally }
import ./layout { Layout }
import ./printer { Printer }
import ./program { Program }

const batch_bytes = 128 * 1024
const block_bytes = 256 * 1024

// One record, as two platforms lay it out.
pub data Layouts { record_name: Text, from: Layout, to: Layout }

pub data ValuesDoNotFit { tally: Tally }
pub data PartialRecord { input_size: Int, record_size: Size }

// The output gets its name only once every record is converted and every finding is printed.
pub fn convert(layouts: Layouts, input: Path, output: Path) -> Tally {
  claim if succeeds { result.misfit_values == 0 }

  var reader = io.reader(input), tally = Tally {}

  // A wrong size often means a wrong platform, so say so before reporting a file full of nonsense.
  if reader.size() is some(size) { require_whole_records(layouts.from.size, size) }
  io.save_with(output, add => { tally = convert_stream(layouts, edit reader, add) })
  tally
}

fn convert_stream(layouts: Layouts, edit reader: io.Reader, add: fn([u8]) fails io.Error) -> Tally {
  claim if succeeds { result.misfit_values == 0 }

  Layouts { record_name, from, to } = layouts
  compiled = program.compile(from, to)
  var reporter = Reporter.new(record_name, from, to, Printer.new(block_bytes))
  wanted = batch_records(compiled) * from.size
  while reader.fill(wanted) > 0 {
    records = reader.buffered().first_items(wanted)
    size = records.size
    first_record = reporter.tally.records
    require_whole_records(from.size, first_record * from.size + size)
    converted = engine.run(compiled, records)
    reporter.report(records, first_record, converted.suspects, bytes => io.write_stdout(bytes))
    reader.skip(size)
    if reporter.tally.misfit_values == 0 { add(converted.output) }
  }

  tally = reporter.tally
  if tally.misfit_values != 0 { fail ValuesDoNotFit { tally } }
  tally
}

fn batch_records(compiled: Program) -> Size {
  tile = engine.tile_records(compiled)
  largest = max(compiled.input_record_size(), compiled.output_record_size())
  max(1, batch_bytes / (tile * largest)) * tile
}

fn require_whole_records(record_size: Size, input_size: Int) {
  if input_size % record_size != 0 { fail PartialRecord { input_size, record_size } }
}
