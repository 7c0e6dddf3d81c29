// Converts one part's records in batches, on two cores if it can, and prints and writes them in
// order.
import cores
import file_changes { Writer }
import io
import ./description { Records }
import ./engine { Converted }
import ./findings { Reporter }
import ./layout { Layouts }
import ./meaning { are_converted, have_a_misfit, record_at }
import ./printer { Printer }
import ./program { Program, is_program_for }
import ./wording { findings_in }

part proofs/batches

// These only affect speed and memory. Tests make them small.
pub data Sizes {
  batch_bytes: Size = 64 * 1024,
  block_bytes: Size = 256 * 1024,  // of one write, and the same as a Writer's buffer
  stretch_bytes: Size = 8 << 20,   // see `Job.convert_on_cores`
}

// Only one core can write at a time, and that takes about as long as reading and converting.
const most_cores = 2

// The conversion of one part's records, which start at `origin` in the input and at `new_origin` in
// the output.
pub type Job {
  pub readonly layouts: read Layouts,
  program: Program,
  pub readonly input: read io.File,
  pub readonly origin: Size,
  new_origin: Size,
  printed_bytes: Int,  // by the earlier parts
  sizes: Sizes,
}
  claim is_program_for(@program, @layouts.from, @layouts.to)

pub fn Job.new(
  layouts: Layouts,
  input: io.File,
  origin: Size,
  new_origin: Size,
  printed_bytes: Int,
  sizes: Sizes,
) -> Job {
  compiled = program.compile(layouts.from, layouts.to)
  Job { layouts, program: compiled, input, origin, new_origin, printed_bytes, sizes }
}

// The reader is just after the records that the sink has counted.
pub spec fn Job.is_after(self, reader: io.Reader, sink: Sink) -> Bool {
  reader.name == @input.name
    and reader.end == Size.largest()
    and reader.position() == @origin + sink.reporter.tally.records * @layouts.from.size
}

// Converts `most` records, or all the whole ones that the input has left if that's fewer. Filler or
// a partial record stays in the reader.
pub fn Job.convert_up_to(
  self,
  most: Records,
  edit reader: io.Reader,
  take writer: Writer?,
) -> Sink {
  proved require reader.name == @input.name and reader.end == Size.largest()
  proved require reader.position() == @origin
  claim if succeeds {
    @is_after(reader, result) and result.reporter.tally.records <= most
  }

  claim if succeeds and result.reporter.tally.records < most {
    reader.buffered().size < @layouts.from.size
  }

  claim if succeeds { (result.writer is none) == (writer is none) }
  claim every contents: List<u8> {
    if succeeds and io.holds(@input.name, contents) and @origin <= contents.size {
      result.has_handled(@layouts, @origin, contents)
        and (result.reporter.tally.records == most
          or contents.size - reader.position() < @layouts.from.size)
    }
  }

  size = @layouts.from.size
  reporter = Reporter.new(@layouts, @origin, Printer.new(@sizes.block_bytes, @printed_bytes))
  var sink = Sink { reporter, writer, block_bytes: @sizes.block_bytes }
  with Spares = Buffers {} {
    // A pipe can only be read in order.
    in_file = min(most, ((reader.size() else @origin) - @origin) / size)
    if in_file > @batch_records() {
      sink = @convert_on_cores(in_file, sink)
      if not reader.seek(@origin + in_file * size) { fail @input.error(:busy) }
    }

    @convert_in_order(most, edit reader, edit sink)
  }

  sink
}

fn Job.convert_in_order(self, most: Records, edit reader: io.Reader, edit sink: Sink) {
  proved require @layouts.from.size > 0 and @is_after(reader, sink)
  proved require sink.reporter.tally.records <= most
  claim if succeeds {
    @is_after(reader, sink) and sink.reporter.tally.records <= most
  }

  claim if succeeds and sink.reporter.tally.records < most {
    reader.buffered().size < @layouts.from.size
  }

  claim if succeeds { (sink.writer is none) == (old sink.writer is none) }
  claim every contents: List<u8> {
    if succeeds
        and io.holds(@input.name, contents)
        and (old sink).has_handled(@layouts, @origin, contents) {
      sink.has_handled(@layouts, @origin, contents)
        and (sink.reporter.tally.records == most
          or contents.size - reader.position() < @layouts.from.size)
    }
  }

  size = @layouts.from.size
  while sink.reporter.tally.records < most {
    invariant @is_after(reader, sink) and sink.reporter.tally.records <= most
    invariant every contents: List<u8> {
      if io.holds(@input.name, contents) and (old sink).has_handled(@layouts, @origin, contents) {
        sink.has_handled(@layouts, @origin, contents) and reader.position() <= contents.size
      }
    }

    done = sink.reporter.tally.records
    wanted = min(@batch_records(), most - done) * size
    available = min(reader.fill(wanted), wanted)
    records = reader.buffered()[..available - available % size]
    if records.is_empty() { return }
    sink.add(@convert_batch(done, records))
    reader.skip(records.size)
  }
}

// Each core reads and converts batches, and they reach the sink in order.
//
// A Writer starts sending each 8 MiB to the disk as soon as it has them, which hides most of the
// time that the final sync would take. But it doesn't do so during a fold. So the file is converted
// in stretches of that size, and the batch that leads from one into the next isn't part of a fold.
fn Job.convert_on_cores(self, total: Size, take start: Sink) -> Sink {
  claim if succeeds { result.reporter.tally.records == total }
  claim if succeeds { (result.writer is none) == (start.writer is none) }
  claim every contents: List<u8> {
    if succeeds
        and io.holds(@input.name, contents)
        and start.has_handled(@layouts, @origin, contents) {
      result.has_handled(@layouts, @origin, contents)
    }
  }

  cores.at_most(most_cores)
  step = @batch_records()
  spec first_sink = start
  var sink = start, done = 0
  while done < total {
    invariant every contents: List<u8> {
      if io.holds(@input.name, contents) and first_sink.has_handled(@layouts, @origin, contents) {
        sink.has_handled(@layouts, @origin, contents)
      }
    }

    stretch = cut_stretch(done, total, step, @layouts.to.size, @sizes.stretch_bytes, @new_origin)
    sink.add(@read_batch(stretch[0]))
    sink = cores.fold(stretch[1..], :in_order, sink, bounds => @read_batch(bounds), Sink.add)
    done = stretch[stretch.size - 1].end
  }

  if sink.reporter.tally.records != total { panic("a batch was left out") }
  sink
}

// The records from `first` up to `end`.
data BatchBounds { first: Size, end: Size } where first < end

// Returns the batches from the record `first` to the end of its stretch. Each starts where the one
// before it ended, so stretch after stretch, they cover each of the `total` records once.
fn cut_stretch(
  first: Size,
  total: Size,
  step: Size,
  record_size: Size,
  stretch_bytes: Size,
  new_origin: Size,
) -> List<BatchBounds> {
  require first < total, step > 0
  claim result.size > 0 and result[0].first == first and result[result.size - 1].end <= total
  claim every bounds in result { bounds.first < bounds.end <= bounds.first + step }
  claim every index in 1..result.size { result[index].first == result[index - 1].end }

  lead_end = min(total, first + step)
  boundary = (new_origin + lead_end * record_size + 1).round_up(stretch_bytes)
  end = min(total, (boundary - new_origin - 1) / record_size)
  List.filled_by((end - first).ceil_div(step), index => {
    BatchBounds { first: first + index * step, end: min(end, first + (index + 1) * step) }
  })
}

fn Job.batch_records(self) -> Size {
  tile = engine.tile_records(@program)
  max(1, @sizes.batch_bytes / (tile * max(@layouts.from.size, @layouts.to.size))) * tile
}

// `input` is only kept if there's something to report.
data Batch { first: Size, count: Size, input: List<u8>, converted: Converted }

// The batch is what the engine makes of these records.
spec fn Batch.is_of(self, layouts: Layouts, records: [u8]) -> Bool {
  findings.is_batch(layouts, records, @input, @count, @converted.suspects)
    and are_converted(layouts.from, layouts.to, records, @converted.output)
}

spec fn Batch.is_in(self, layouts: Layouts, origin: Size, contents: [u8]) -> Bool {
  opaque

  size = layouts.from.size
  origin + (@first + @count) * size <= contents.size
    and @is_of(layouts, contents[origin..][@first * size..(@first + @count) * size])
}

// Like an `io.Reader`, it fails with `busy` if the file has become shorter.
fn Job.read_batch(self, bounds: BatchBounds) -> Batch {
  claim every contents: List<u8> {
    if succeeds and io.holds(@input.name, contents) { result.is_in(@layouts, @origin, contents) }
  }

  BatchBounds { first, end } = bounds
  size = @layouts.from.size
  @convert_batch(
    first,
    @input.read_exact(@origin + first * size, (end - first) * size) else fail @input.error(:busy),
  )
}

fn Job.convert_batch(self, first: Size, records: [u8]) -> Batch {
  claim result.first == first and result.is_of(@layouts, records)

  converted = engine.run(@program, records, Spares.take_one())
  count = records.size / @layouts.from.size
  if converted.suspects.is_empty() { return Batch { first, count, input: [], converted } }

  var input = Spares.take_one()
  input.clear()
  input.extend(records)
  Batch { first, count, input, converted }
}

// A buffer that's freed on another core isn't reused for some megabytes, so they're passed back.
locked port Spares = Buffers { take_one, put }

type Buffers { lists: List<List<u8>> = [] }

fn Buffers.take_one(edit self) -> List<u8> { @lists.pop() else [] }
fn Buffers.put(edit self, take list: List<u8>) { @lists.push(list) }

// Takes the batches in order. It prints their findings, and writes them until a value doesn't fit.
pub type Sink {
  pub readonly reporter: Reporter,
  pub writer: Writer?,
  block_bytes: Size,
  pub readonly written: ProofOnly<List<u8>> = proof_only([]),  // all that the writer was given
}

// For as many records as it has counted from `origin` in the file, the sink has printed and
// counted just their findings. If every value fits, it has written just their conversions.
pub spec fn Sink.has_handled(self, layouts: Layouts, origin: Size, contents: [u8]) -> Bool {
  opaque

  count = @reporter.tally.records
  identical(@reporter.layouts, layouts)
    and @reporter.origin == origin
    and 0 <= count * layouts.from.size <= contents.size - origin
    and @reporter.found() == findings_in(layouts, origin, contents[origin..], 0, count)
    and @reporter.printed() == @reporter.found().text
    and if @writer is not none and @reporter.tally.misfit_values == 0 {
      are_converted(
        layouts.from,
        layouts.to,
        contents[origin..][..count * layouts.from.size],
        @written,
      )
    }
}

fn Sink.add(edit self, take batch: Batch) {
  claim (@writer is none) == (old @writer is none)
  claim if succeeds {
    @reporter.tally.records == old @reporter.tally.records + batch.count
  }

  claim every layouts: Layouts {
    every contents: List<u8> {
      if succeeds
          and (old self).has_handled(layouts, old @reporter.origin, contents)
          and batch.is_in(layouts, old @reporter.origin, contents) {
        @has_handled(layouts, old @reporter.origin, contents)
      }
    }
  }

  // Nothing is written from a batch that has a value that doesn't fit, or after one.
  claim every records: List<u8> {
    if succeeds
        and batch.is_of(old @reporter.layouts, records)
        and (old @reporter.tally.misfit_values > 0
          or have_a_misfit(old @reporter.layouts, records)) {
      @written == old @written
    }
  }

  spec given = batch
  Batch { first, count, input, converted } = take batch
  if first != @reporter.tally.records { panic("a batch came out of turn") }
  @reporter.report(input, count, converted.suspects, bytes => io.write_stdout(bytes))
  prove every records: List<u8> {
    if given.is_of(old @reporter.layouts, records) {
      @reporter.tally.misfit_values
        >= old @reporter.tally.misfit_values + Int(have_a_misfit(old @reporter.layouts, records))
    }
  } by {
    wording.only_faults_are_counted(
      old @reporter.layouts,
      old @reporter.origin,
      records,
      first,
      count,
    )
  }

  if @reporter.tally.misfit_values == 0 { @write(converted.output) }
  prove every layouts: Layouts {
    every contents: List<u8> {
      if (old self).has_handled(layouts, old @reporter.origin, contents)
          and given.is_in(layouts, old @reporter.origin, contents) {
        @has_handled(layouts, old @reporter.origin, contents)
      }
    }
  } by {
    findings_join(layouts, @reporter.origin, contents[@reporter.origin..], first, count)
    if @writer is not none and @reporter.tally.misfit_values == 0 {
      conversions_join(
        layouts,
        contents[@reporter.origin..],
        first,
        count,
        old @written,
        converted.output,
      )
    }
  }

  Spares.put(converted.output)
  if not input.is_empty() { Spares.put(input) }
}

// A Writer writes as soon as its buffer is full, so this cuts its writes as a Printer's are cut.
fn Sink.write(edit self, bytes: [u8]) {
  claim identical(@reporter, old @reporter) and (@writer is none) == (old @writer is none)
  claim if succeeds and @writer is not none { @written == old @written + bytes }
  claim if succeeds and @writer is some(now) and old @writer is some(was) {
    now.position() == was.position() + bytes.size
  }

  edit writer = @writer else return
  var rest = bytes
  while not rest.is_empty() {
    piece = rest.first_items(@block_bytes - writer.position() % @block_bytes)
    writer.add(piece)
    @written = proof_only(@written + piece)
    rest = rest[piece.size..]
  }
}
