// Converts a whole file, a batch at a time, and prints the findings as it goes.
import io
import ./converter { Converter, Tally }

// A batch's input, output and report have to fit in memory together.
const batch_bytes = 256 * 1024

pub data ValuesDoNotFit { tally: Tally }
pub data PartialRecord { input_size: Int, record_size: Size }

// The output gets its name only once every record is converted and every finding is printed.
pub fn convert(edit converter: Converter, input: Path, output: Path) -> Tally {
  claim if succeeds { result.misfit_values == 0 }

  var reader = io.reader(input), tally = Tally {}

  // A wrong size often means a wrong platform, so say so before reporting a file full of nonsense.
  if reader.size() is some(size) { require_whole_records(converter, size) }
  io.save_with(output, add => { tally = convert_stream(edit converter, edit reader, add) })
  tally
}

fn convert_stream(
  edit converter: Converter,
  edit reader: io.Reader,
  add: fn([u8]) fails io.Error,
) -> Tally {
  claim if succeeds { result.misfit_values == 0 }

  record_size = converter.from.size
  wanted = batch_bytes.ceil_div(max(record_size, converter.to.size)) * record_size
  var tally = Tally {}
  while reader.fill(wanted) > 0 {
    records = reader.buffered().first_items(wanted)
    size = records.size
    require_whole_records(converter, tally.records * record_size + size)
    batch = converter.convert(records, tally.records)
    reader.skip(size)
    tally.add(batch.tally)
    if not batch.report.is_empty() { io.write_stdout(batch.report) }
    if tally.misfit_values == 0 and batch.output is some(bytes) { add(bytes) }
  }

  if tally.misfit_values != 0 { fail ValuesDoNotFit { tally } }
  tally
}

fn require_whole_records(converter: Converter, input_size: Int) {
  record_size = converter.from.size
  if input_size % record_size != 0 { fail PartialRecord { input_size, record_size } }
}
