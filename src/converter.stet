// Converts a batch of records, and says in words what's wrong with any that the plan flagged.
import ./engine { Engine }
import ./layout { Field, Layout }
import ./program

pub type Converter {
  pub readonly record_name: Text,
  pub readonly from: Layout,
  pub readonly to: Layout,
  engine: Engine,
  padding: List<u8>,
  narrowed_fields: List<Size>,
}

pub data Tally { records: Int = 0, misfit_values: Int = 0, records_with_stray_bits: Int = 0 }

// `report` has a line for each finding. There's no output if a value didn't fit.
pub data Batch { output: List<u8>?, report: Text, tally: Tally }

pub fn Converter.new(record_name: Str, take from: Layout, take to: Layout) -> Converter {
  var narrowed_fields = List<Size>()
  for index, field in from.fields {
    if not field.format.fits_in(to.fields[index].format) { narrowed_fields.push(index) }
  }

  Converter {
    record_name,
    engine: Engine.new(program.compile(from, to)),
    padding: from.padding(),
    narrowed_fields,
    from,
    to,
  }
}

// `first_record` is the number of records that came before these in the file.
pub fn Converter.convert(edit self, records: [u8], first_record: Int) -> Batch {
  claim (result.output is none) == (result.tally.misfit_values > 0)

  size = @from.size
  var report = "", tally = Tally { records: records.size / size }
  var output = List.filled(@engine.output_room(tally.records), u8(0))
  @engine.run(records, edit output)
  output.truncate(tally.records * @to.size)
  for suspect in @engine.suspects {
    before = report.size
    end = min(suspect.first_record + @engine.program.group_records, tally.records)
    for index in suspect.first_record..end {
      record = records[index * size..(index + 1) * size]
      number = first_record + index
      if suspect.has_misfit {
        tally.misfit_values += @report_misfits(record, number, edit report)
      }

      tally.records_with_stray_bits += Int(@report_stray_bits(record, number, edit report))
    }

    if report.size == before { panic("the engine flagged a sound group") }
  }

  Batch { output: if tally.misfit_values > 0 { none } else { output }, report, tally }
}

// Returns how many of the record's values don't fit.
fn Converter.report_misfits(self, record: [u8], number: Int, edit report: Text) -> Int {
  var misfits = 0
  for index in @narrowed_fields {
    field = @from.fields[index]
    format = @to.fields[index].format
    value = read_value(field, record)
    if format.holds(value) { continue }
    misfits += 1
    @start_line(number, edit report)
    report.add("{field.name} is {value}, but {@to.platform.name} holds only ")
    report.add("{format.lowest()} to {format.highest()}\n")
  }

  misfits
}

// Returns whether any of the record's padding is nonzero.
fn Converter.report_stray_bits(self, record: [u8], number: Int, edit report: Text) -> Bool {
  var is_found = false
  for byte, mask in @padding {
    stray = record[byte] & mask
    if stray == 0 { continue }
    if not is_found { @start_line(number, edit report) }
    report.add(if is_found { ", " } else { "padding has " })
    report.add("0x{stray.hex(2)} in byte {byte}")
    is_found = true
  }

  if is_found { report.add("\n") }
  is_found
}

fn Converter.start_line(self, number: Int, edit report: Text) {
  report.add("{@record_name}[{number}] at offset {number * @from.size}: ")
}

fn read_value(field: Field, record: [u8]) -> i128 {
  var bits: u64 = 0
  for bit, place in field.places { bits |= u64((record[place.byte] >> place.bit) & 1) << bit }
  field.format.value(bits)
}

pub fn Tally.add(edit self, other: Tally) {
  @records += other.records
  @misfit_values += other.misfit_values
  @records_with_stray_bits += other.records_with_stray_bits
}
