// The command line. README.md describes the commands and their exit codes.
import cli
import io
import system
import ./description { Description, Part, Record }
import ./drawing
import ./files
import ./findings { Tally }
import ./layout { Layouts }
import ./listing
import ./parser
import ./parts { FileLayouts }
import ./plan
import ./safeguards { Hazard }
import ./size_checks { CutShort, LeftOver }

// Only a conversion changes a file, and only after its output is found not to be its input.
claim never uses files except [files.read, files.convert]
claim before files.convert(_, input, output, _) { io.is_same_file(input, output) returned false }

// Converts records between two compilers' bit-field layouts.
data Options { command: Command }

type Command =
  | layout(description: cli.File, Selection)  // draw both layouts side by side
  | plan(description: cli.File, Selection)    // print the shifts and masks that convert a record
  // convert a file of records, and list what can't be carried over
  | convert(description: cli.File, input: cli.File, output: cli.File, ConvertOptions)

data Selection {
  from: Text,     // the platform that the records come from
  to: Text,       // the platform that they're for
  record: Text?,  // which struct, if the description has several
}

data ConvertOptions {
  selection: Selection,
  file: Text?,  // which of the description's files the input is, if it isn't plain records
} where selection.record is none or file is none, "--file can't go with --record"

Options is cli.Cli { command as "COMMAND" }

Selection is cli.Cli {
  from as "--from PLATFORM", to as "--to PLATFORM", record as "--record NAME"
}

ConvertOptions is cli.Cli { file as "--file NAME" }

const exit_does_not_fit: u8 = 1
const exit_failed: u8 = 2
const exit_stray_bits: u8 = 3

// A mistake in what the command was given.
type Refusal { message: Text }

fn read_description(source: cli.File) -> Description {
  // Only comments can have anything but ASCII, so any old code page will do.
  text = io.read(source.path()).utf8_lossy()
  parser.parse(text) catch e {
    fail Refusal { message: "{source.text()}:{e.line}:{e.column}: {e.message}" }
  }
}

// Lays out the description's file of this name, or else the selected struct as plain records.
fn load(source: cli.File, selection: Selection, file_name: Text? = none) -> FileLayouts {
  description = read_description(source)
  chosen: Chosen = if file_name is none {
    :record(choose(description.records, selection.record, "--record"))
  } else {
    :file(choose(description.files, file_name, "--file"))
  }

  from = choose(description.platforms, selection.from, "--from")
  to = choose(description.platforms, selection.to, "--to")
  match chosen {
    :record(record) => FileLayouts.plain_records(Layouts.new(record.name, record, from, to))
    :file(file_parts) => FileLayouts.new(description, file_parts, from, to)
  } catch layout.BadMember(member) {
    fail Refusal { message: "{source.text()}:{member.line}: {member.problem}" }
  }
}

type Chosen = record(Record) | file(List<Part>)

// The name may be left out if there's only one choice.
fn choose<T: Copy>(choices: Map<Text, T>, name: Text?, option: Str) -> T {
  if choices.is_empty() {
    fail Refusal { message: "the description has nothing for {option} to name" }
  }

  if name is none and choices.values() is [only] { return only }
  if name is some(wanted) and choices.get(wanted) is some(found) { return found }
  fail Refusal { message: "{option} has to be one of: {choices.keys().join(" ")}" }
}

fn convert(file: FileLayouts, input: cli.File, output: cli.File) -> u8 {
  tally = files.convert(file, input.path(), output.path())
  converted = "converted {tally.records.with_noun("record", "records")}"
  if tally.records_with_stray_bits + tally.gaps_with_stray_bits == 0 { return report(0, converted) }
  report(exit_stray_bits, "{converted}{stray_bits_note(tally)}")
}

fn stray_bits_note(tally: Tally) -> Text {
  records = tally.records_with_stray_bits.with_noun("record", "records")
  gaps = tally.gaps_with_stray_bits.with_noun("gap", "gaps")
  match (tally.records_with_stray_bits, tally.gaps_with_stray_bits) {
    (0, 0) => ""
    (_, 0) => "; nonzero padding in {records}"
    (0, _) => "; nonzero padding in {gaps}"
    else => "; nonzero padding in {records} and {gaps}"
  }
}

fn cut_short_message(cut: CutShort) -> Text {
  size = if cut.input_size == 0 { "it's empty" } else { "its size is {cut.input_size}" }
  match cut.section {
    :part(name) => "the input ends before {name} does: {size}"
    :filler(last_part) => "the input ends before the filler after {last_part} does: {size}"
    :plain_record(record_size) =>
      "the input's size, {cut.input_size}, isn't a multiple of the record's, {record_size}"
  }
}

fn report_hazard(hazard: Hazard) -> u8 {
  message = match hazard {
    :messages_go_to_a_file => return exit_failed
    :output_is_an_input => "the output would replace an input"
    :findings_go_to_a_file => "the findings would be printed into an input or the output"
    :save_removes(file, output) => "saving {output} would remove {file}, so rename that first"
  }

  report(exit_failed, message)
}

fn run(command: Command) -> u8 {
  match command {
    :layout(description, selection) => {
      records = load(description, selection)
      layouts = records.last_part().layouts
      io.write_stdout(drawing.draw(layouts.name, layouts.from, layouts.to))
      0
    }
    :plan(description, selection) => {
      records = load(description, selection)
      layouts = records.last_part().layouts
      io.write_stdout(listing.list(plan.build(layouts.from, layouts.to)))
      0
    }
    :convert(description, input, output, options) => {
      safeguards.require_safe(description, input, output)
      convert(load(description, options.selection, options.file), input, output)
    }
  }
}

fn report(exit_code: u8, message: Str) -> u8 {
  io.report(exit_code, "repack: {system.unquoted_line(message)}")
}

fn main() -> u8 {
  options = cli.read<Options>("repack") catch e { return cli.report(e) }
  run(options.command) catch e {
    match e {
      Refusal(refusal) => report(exit_failed, refusal.message)
      Hazard(hazard) => report_hazard(hazard)
      io.Error(error) => report(exit_failed, error.unquoted())
      CutShort(cut) => report(exit_failed, cut_short_message(cut))
      LeftOver(left) => {
        report(
          exit_failed,
          "the input has bytes left over after {left.last_part}, from offset {left.end}",
        )
      }
      parts.NegativeTerm(negative) => {
        term = "{negative.term} is {negative.value}"
        report(exit_failed, "the count of {negative.part} has a negative term: {term}")
      }
      files.EmptyStream(_) => report(exit_failed, "the input is empty, and isn't an ordinary file")
      files.NeedsACount(uncounted) => {
        reason = "a sector is larger than its record, so filler could pass for records"
        report(exit_failed, "give {uncounted.part} a count: {reason}")
      }
      files.ValuesDoNotFit(stopped) => {
        values = stopped.tally.misfit_values.with_noun("value doesn't", "values don't")
        report(exit_does_not_fit, "nothing was saved: {values} fit{stray_bits_note(stopped.tally)}")
      }
    }
  }
}
