// Converts a whole file, a batch at a time, and prints the findings as it goes.
import cores
import file_changes { Writer }
import io
import ./engine { Converted }
import ./findings { Reporter, Tally }
import ./layout { Layouts }
import ./meaning { are_converted, have_a_misfit, record_at }
import ./printer { Printer }
import ./program { Program, is_program_for }
import ./wording { findings_in }

part proofs/files

// These only affect speed and memory. Tests make them small.
pub data Sizes {
  batch_bytes: Size = 64 * 1024,
  block_bytes: Size = 256 * 1024,  // of one write, and the same as a Writer's buffer
  stretch_bytes: Size = 8 << 20,   // see `Job.convert_on_cores`
}

// Only one core can write at a time, and that takes about as long as reading and converting.
const most_cores = 2

pub data ValuesDoNotFit { tally: Tally }
pub data PartialRecord { input_size: Int, record_size: Size }
pub data EmptyStream {}

type Job {
  layouts: read Layouts,
  program: Program,
  input: io.File,
  input_at_start: io.Stat,  // from before anything else was asked of it, even its size
  sizes: Sizes,
}
  claim is_program_for(@program, @layouts.from, @layouts.to)

// The output gets its name only once every record is converted and every finding is printed.
pub fn convert(layouts: Layouts, input: Path, output: Path, sizes: Sizes = Sizes {}) -> Tally {
  claim if succeeds { result.misfit_values == 0 }

  // It can't succeed without going through the whole input (see `Job.run`), and saving the output.
  claim if succeeds {
    any Job.run(_, _, _) returned sink { sink.reporter.tally == result }
  }

  claim if succeeds and output.display() != "/dev/null" { file_changes.save_by_writer returned _ }

  // Only an ordinary file can convert to nothing. A pipe that gives nothing has lost its writer.
  claim if succeeds and result.records == 0 {
    any io.File.stat(file) returned stat { file.name == input.display() and stat.kind is :file }
  }

  // It changes no file but the output, which is saved all or nothing.
  claim never uses files except [files.read, file_changes.save_by_writer, Writer.add]
  claim before file_changes.save_by_writer(path, _, _) { path == output }

  // It only succeeds if every value fits, and it counts the records that have stray bits.
  claim every contents: List<u8> {
    if succeeds and io.holds(input.display(), contents) {
      found = findings_in(layouts, 0, contents, 0, result.records)
      found.misfit_values == 0 and found.records_with_stray_bits == result.records_with_stray_bits
    }
  }

  // A value that fits is never the reason that it stops.
  claim every contents: List<u8> {
    if fails ValuesDoNotFit(stopped) and io.holds(input.display(), contents) {
      findings_in(layouts, 0, contents, 0, stopped.tally.records).misfit_values > 0
    }
  }

  file = io.open(input)
  input_at_start = file.stat()
  job = Job {
    layouts,
    program: program.compile(layouts.from, layouts.to),
    input: file,
    input_at_start,
    sizes,
  }

  var reader = job.input.reader(), tally = Tally {}

  // A wrong size often means a wrong platform, so say so before reporting a file full of nonsense.
  if reader.size() is some(size) { job.require_whole_records(size) }

  // This is the one path that can be saved to, but has no Writer.
  if output.display() == "/dev/null" { return job.run(edit reader, none).reporter.tally }

  file_changes.save_by_writer(output, out => {
    sink = job.run(edit reader, out.take())
    tally = sink.reporter.tally
    out = take sink.writer else panic("the sink keeps its writer")
  })

  tally
}

fn Job.run(self, edit reader: io.Reader, take writer: Writer?) -> Sink {
  proved require @is_ready(reader)
  claim if succeeds { result.reporter.tally.misfit_values == 0 }
  claim every contents: List<u8> {
    if succeeds and io.holds(@input.name, contents) {
      result.has_handled(@layouts, contents)
        and has_read_all(old reader, contents, result.reporter.tally.records, @layouts.from.size)
    }
  }

  sink = @convert_all(edit reader, writer)
  @require_unchanged_input()
  tally = sink.reporter.tally
  if tally.records == 0 and @input_at_start.kind is not :file { fail EmptyStream {} }
  if tally.misfit_values != 0 { fail ValuesDoNotFit { tally } }
  sink
}

// The reader is at the start of the input, which has whole records if its size is known.
spec fn Job.is_ready(self, reader: io.Reader) -> Bool {
  reader.name == @input.name
    and reader.position() == 0
    and if reader.size() is some(size) { @layouts.from.size > 0 and size % @layouts.from.size == 0 }
}

// The records reach to the end of the input, or to the size that a file had when it was opened.
spec fn has_read_all(reader: io.Reader, contents: [u8], records: Int, record_size: Size) -> Bool {
  records * record_size == min(contents.size, reader.end) or reader.size() == records * record_size
}

fn Job.convert_all(self, edit reader: io.Reader, take writer: Writer?) -> Sink {
  proved require @is_ready(reader)
  claim every contents: List<u8> {
    if succeeds and io.holds(@input.name, contents) {
      result.has_handled(@layouts, contents)
        and has_read_all(old reader, contents, result.reporter.tally.records, @layouts.from.size)
    }
  }

  from = @layouts.from
  reporter = Reporter.new(@layouts, 0, Printer.new(@sizes.block_bytes))
  var sink = Sink { reporter, writer, block_bytes: @sizes.block_bytes }
  prove every contents: List<u8> { sink.has_handled(@layouts, contents) }

  with Spares = Buffers {} {
    if reader.size() is some(size) and size / from.size > @batch_records() {
      sink = @convert_on_cores(size / from.size, sink)
    } else {
      @convert_in_order(edit reader, edit sink)
    }
  }

  sink
}

fn Job.convert_in_order(self, edit reader: io.Reader, edit sink: Sink) {
  proved require reader.name == @input.name and reader.position() == 0
  proved require @layouts.from.size > 0 and sink.reporter.tally.records == 0
  claim every contents: List<u8> {
    if succeeds and io.holds(@input.name, contents) and (old sink).has_handled(@layouts, contents) {
      sink.has_handled(@layouts, contents)
        and sink.reporter.tally.records * @layouts.from.size == min(contents.size, old reader.end)
    }
  }

  wanted = @batch_records() * @layouts.from.size
  while reader.fill(wanted) > 0 {
    invariant reader.name == @input.name and reader.end == old reader.end
    invariant reader.position() == sink.reporter.tally.records * @layouts.from.size
    invariant every contents: List<u8> {
      if io.holds(@input.name, contents) { reader.position() <= min(contents.size, reader.end) }
    }

    invariant every contents: List<u8> {
      if io.holds(@input.name, contents) and (old sink).has_handled(@layouts, contents) {
        sink.has_handled(@layouts, contents)
      }
    }

    records = reader.buffered().first_items(wanted)
    @require_whole_records(reader.position() + records.size)
    sink.add(@convert_batch(reader.position() / @layouts.from.size, records))
    reader.skip(records.size)
  }
}

// Each core reads and converts batches, and they reach the sink in order.
//
// A Writer starts sending each 8 MiB to the disk as soon as it has them, which hides most of the
// time that the final sync would take. But it doesn't do so during a fold. So the file is converted
// in stretches of that size, and the batch that leads from one into the next isn't part of a fold.
fn Job.convert_on_cores(self, total: Size, take start: Sink) -> Sink {
  claim if succeeds { result.reporter.tally.records == total }
  claim every contents: List<u8> {
    if succeeds and io.holds(@input.name, contents) and start.has_handled(@layouts, contents) {
      result.has_handled(@layouts, contents)
    }
  }

  cores.at_most(most_cores)
  step = @batch_records()
  spec first_sink = start
  var sink = start, done = 0
  while done < total {
    invariant every contents: List<u8> {
      if io.holds(@input.name, contents) and first_sink.has_handled(@layouts, contents) {
        sink.has_handled(@layouts, contents)
      }
    }

    stretch = cut_stretch(done, total, step, @layouts.to.size, @sizes.stretch_bytes)
    sink.add(@read_batch(stretch[0]))
    sink = cores.fold(stretch[1..], :in_order, sink, span => @read_batch(span), Sink.add)
    done = stretch[stretch.size - 1].end
  }

  if sink.reporter.tally.records != total { panic("a batch was left out") }
  sink
}

// The records from `first` up to `end`.
data Span { first: Size, end: Size } where first < end

// Returns the batches from the record `first` to the end of its stretch. Each starts where the one
// before it ended, so stretch after stretch, they cover each of the `total` records once.
fn cut_stretch(
  first: Size,
  total: Size,
  step: Size,
  record_size: Size,
  stretch_bytes: Size,
) -> List<Span> {
  require first < total, step > 0
  claim result.size > 0 and result[0].first == first and result[result.size - 1].end <= total
  claim every span in result { span.first < span.end <= span.first + step }
  claim every index in 1..result.size { result[index].first == result[index - 1].end }

  lead_end = min(total, first + step)
  end = min(total, ((lead_end * record_size + 1).round_up(stretch_bytes) - 1) / record_size)
  List.filled_by((end - first).ceil_div(step), index => {
    Span { first: first + index * step, end: min(end, first + (index + 1) * step) }
  })
}

fn Job.batch_records(self) -> Size {
  tile = engine.tile_records(@program)
  max(1, @sizes.batch_bytes / (tile * max(@layouts.from.size, @layouts.to.size))) * tile
}

fn Job.require_whole_records(self, input_size: Int) {
  record_size = @layouts.from.size
  if input_size % record_size != 0 { fail PartialRecord { input_size, record_size } }
}

// Otherwise the output could be part old and part new, or lack the records that were added.
fn Job.require_unchanged_input(self) {
  if @input_at_start.kind is :file and @input.stat() != @input_at_start {
    fail @input.error(:changed)
  }
}

// `input` is only kept if there's something to report.
data Batch { first: Size, count: Size, input: List<u8>, converted: Converted }

// The batch is what the engine makes of these records.
spec fn Batch.is_of(self, layouts: Layouts, records: [u8]) -> Bool {
  findings.is_batch(layouts, records, @input, @count, @converted.suspects)
    and are_converted(layouts.from, layouts.to, records, @converted.output)
}

spec fn Batch.is_in(self, layouts: Layouts, contents: [u8]) -> Bool {
  opaque

  size = layouts.from.size
  (@first + @count) * size <= contents.size
    and @is_of(layouts, contents[@first * size..(@first + @count) * size])
}

// Like an `io.Reader`, it fails with `busy` if the file has become shorter.
fn Job.read_batch(self, span: Span) -> Batch {
  claim every contents: List<u8> {
    if succeeds and io.holds(@input.name, contents) { result.is_in(@layouts, contents) }
  }

  Span { first, end } = span
  size = @layouts.from.size
  @convert_batch(
    first,
    @input.read_exact(first * size, (end - first) * size) else fail @input.error(:busy),
  )
}

fn Job.convert_batch(self, first: Size, records: [u8]) -> Batch {
  claim result.first == first and result.is_of(@layouts, records)

  converted = engine.run(@program, records, Spares.take_one())
  count = records.size / @layouts.from.size
  if converted.suspects.is_empty() { return Batch { first, count, input: [], converted } }

  var input = Spares.take_one()
  input.clear()
  input.extend(records)
  Batch { first, count, input, converted }
}

// A buffer that's freed on another core isn't reused for some megabytes, so they're passed back.
locked port Spares = Buffers { take_one, put }

type Buffers { lists: List<List<u8>> = [] }

fn Buffers.take_one(edit self) -> List<u8> { @lists.pop() else [] }
fn Buffers.put(edit self, take list: List<u8>) { @lists.push(list) }

type Sink {
  reporter: Reporter,
  writer: Writer?,
  block_bytes: Size,
  written: ProofOnly<List<u8>> = proof_only([]),  // all that the writer was given
}

// For as many records as it has counted from the start of the file, the sink has printed and
// counted just their findings. If every value fits, it has written just their conversions.
spec fn Sink.has_handled(self, layouts: Layouts, contents: [u8]) -> Bool {
  opaque

  count = @reporter.tally.records
  identical(@reporter.layouts, layouts)
    and 0 <= count * layouts.from.size <= contents.size
    and @reporter.found() == findings_in(layouts, 0, contents, 0, count)
    and @reporter.printed() == @reporter.found().text
    and if @writer is not none and @reporter.tally.misfit_values == 0 {
      are_converted(layouts.from, layouts.to, contents[..count * layouts.from.size], @written)
    }
}

fn Sink.add(edit self, take batch: Batch) {
  claim if succeeds {
    @reporter.tally.records == old @reporter.tally.records + batch.count
  }

  claim every layouts: Layouts {
    every contents: List<u8> {
      if succeeds and (old self).has_handled(layouts, contents) and batch.is_in(layouts, contents) {
        @has_handled(layouts, contents)
      }
    }
  }

  // Nothing is written from a batch that has a value that doesn't fit, or after one.
  claim every records: List<u8> {
    if succeeds
        and batch.is_of(old @reporter.layouts, records)
        and (old @reporter.tally.misfit_values > 0
          or have_a_misfit(old @reporter.layouts, records)) {
      @written == old @written
    }
  }

  spec given = batch
  Batch { first, count, input, converted } = take batch
  if first != @reporter.tally.records { panic("a batch came out of turn") }
  @reporter.report(input, count, converted.suspects, bytes => io.write_stdout(bytes))
  prove every records: List<u8> {
    if given.is_of(old @reporter.layouts, records) {
      @reporter.tally.misfit_values
        >= old @reporter.tally.misfit_values + Int(have_a_misfit(old @reporter.layouts, records))
    }
  } by {
    wording.only_faults_are_counted(
      old @reporter.layouts,
      old @reporter.origin,
      records,
      first,
      count,
    )
  }

  if @reporter.tally.misfit_values == 0 { @write(converted.output) }
  prove every layouts: Layouts {
    every contents: List<u8> {
      if (old self).has_handled(layouts, contents) and given.is_in(layouts, contents) {
        @has_handled(layouts, contents)
      }
    }
  } by {
    findings_join(layouts, contents, first, count)
    if @writer is not none and @reporter.tally.misfit_values == 0 {
      conversions_join(layouts, contents, first, count, old @written, converted.output)
    }
  }

  Spares.put(converted.output)
  if not input.is_empty() { Spares.put(input) }
}

// A Writer writes as soon as its buffer is full, so this cuts its writes as a Printer's are cut.
fn Sink.write(edit self, bytes: [u8]) {
  claim identical(@reporter, old @reporter) and (@writer is none) == (old @writer is none)
  claim if succeeds and @writer is not none { @written == old @written + bytes }
  claim if succeeds and @writer is some(now) and old @writer is some(was) {
    now.position() == was.position() + bytes.size
  }

  edit writer = @writer else return
  var rest = bytes
  while not rest.is_empty() {
    piece = rest.first_items(@block_bytes - writer.position() % @block_bytes)
    writer.add(piece)
    @written = proof_only(@written + piece)
    rest = rest[piece.size..]
  }
}
