// Opens a conversion's input, and saves its output all or nothing.
import file_changes { Writer }
import io
import ./batches { Sizes }
import ./conversions { Conversion, Progress }
import ./findings { Tally }
import ./meaning { is_file_converted, is_whole }
import ./parts { FileLayouts }
import ./size_checks
import ./wording { findings_in_file }

part proofs/files

pub data ValuesDoNotFit { tally: Tally }
pub data EmptyStream {}
pub data NeedsACount { part: Text }

// The output gets its name only once every record is converted and every finding is printed.
pub fn convert(file: FileLayouts, input: Path, output: Path, sizes: Sizes = Sizes {}) -> Tally {
  claim if succeeds { result.misfit_values == 0 }

  // It can't succeed without going through the whole input (see `convert_and_check`), and saving
  // the output.
  claim if succeeds {
    any convert_and_check(_, _, _, _) returned progress { progress.tally == result }
  }

  claim if succeeds and output.display() != "/dev/null" { file_changes.save_by_writer returned _ }

  // Only an ordinary file can convert to nothing. A pipe that gives nothing has lost its writer.
  claim if succeeds and result.records == 0 {
    any io.File.stat(opened) returned stat { opened.name == input.display() and stat.kind is :file }
  }

  // It changes no file but the output, which is saved all or nothing.
  claim never uses files except [files.read, file_changes.save_by_writer, Writer.add]
  claim before file_changes.save_by_writer(path, _, _) { path == output }

  // It only succeeds if the parts and filler take up the whole input and every value fits, and it
  // counts the records and gaps that have stray bits.
  claim every contents: List<u8> {
    if succeeds and io.holds(input.display(), contents) {
      found = findings_in_file(file.parts, contents)
      is_whole(file, :from, contents) and found == result.with_text(found.text)
    }
  }

  // Filler is never converted as a record.
  claim every contents: List<u8> {
    if succeeds and io.holds(input.display(), contents) {
      meaning.has_one_reading(file, :from, contents)
    }
  }

  // A value that fits is never the reason that it stops.
  claim every contents: List<u8> {
    if fails ValuesDoNotFit(_) and io.holds(input.display(), contents) {
      findings_in_file(file.parts, contents).misfit_values > 0
    }
  }

  if file.needs_a_count() { fail NeedsACount { part: file.last_part().name() } }
  prove every contents: List<u8> {
    if is_whole(file, :from, contents) { meaning.has_one_reading(file, :from, contents) }
  } by {
    short_filler_holds_no_record(file, contents)
  }

  opened = io.open(input)
  input_at_start = opened.stat()  // This comes before anything else is asked, even its size.
  conversion = Conversion { file, input: opened, sizes }
  var reader = conversion.input.reader(), tally = Tally {}

  // A wrong size often means a wrong platform, so say so before reporting a file full of nonsense.
  if reader.size() is some(size) { size_checks.require_whole(file, conversion.input, size) }

  // This is the one path that can be saved to, but has no Writer.
  if output.display() == "/dev/null" {
    return convert_and_check(conversion, input_at_start, edit reader, none).tally
  }

  file_changes.save_by_writer(output, out => {
    progress = convert_and_check(conversion, input_at_start, edit reader, out.take())
    tally = progress.tally
    out = take progress.writer else panic("the writer is handed back")
  })

  tally
}

// Converts the whole input, and fails unless what comes of it may be saved.
fn convert_and_check(
  conversion: Conversion,
  input_at_start: io.Stat,
  edit reader: io.Reader,
  take writer: Writer?,
) -> Progress {
  proved require conversion.is_at(reader, 0)
  proved require not conversion.file.needs_a_count()
  claim if succeeds { result.tally.misfit_values == 0 }
  claim every contents: List<u8> {
    if succeeds and io.holds(conversion.input.name, contents) {
      result.has_finished(conversion.file, contents)
        and (result.writer is none or is_file_converted(conversion.file, contents, result.written))
    }
  }

  progress = conversion.convert_all(edit reader, writer)

  // Otherwise the output could be part old and part new, or lack the records that were added.
  if input_at_start.kind is :file and conversion.input.stat() != input_at_start {
    fail conversion.input.error(:changed)
  }

  tally = progress.tally
  if tally.records == 0 and input_at_start.kind is not :file { fail EmptyStream {} }
  if tally.misfit_values != 0 { fail ValuesDoNotFit { tally } }
  prove every contents: List<u8> {
    if io.holds(conversion.input.name, contents) and progress.writer is not none {
      is_file_converted(conversion.file, contents, progress.written)
    }
  } by {
    written_parts_read_back(
      conversion.file.parts, contents, progress.written, conversion.file.parts.size,
    )
  }

  progress
}
