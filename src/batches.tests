import sim
import tasks
import ./described { record_layouts }

const level: Str = embed "../examples/level.bits"

test cut_stretch {
  0, 100, 4, 10, 95, 0   => [BatchBounds { first: 0, end: 4 }, BatchBounds { first: 4, end: 8 }, BatchBounds { first: 8, end: 9 }]
  9, 15, 4, 10, 95, 0    => [BatchBounds { first: 9, end: 13 }, BatchBounds { first: 13, end: 15 }]
  3, 100, 1, 500, 95, 0  => [BatchBounds { first: 3, end: 4 }]
  0, 100, 4, 10, 95, 130 => [BatchBounds { first: 0, end: 4 }, BatchBounds { first: 4, end: 5 }]
}

// Gives a sink batches of two sound records that start at these, and returns whether it panicked.
fn is_out_of_turn(firsts: List<Size>) -> Bool {
  sim.allow_panics(1)
  layouts = record_layouts(level, "kestrel", "heron")
  tasks.isolated(() => {
    var sink = Sink {
      reporter: Reporter.new(layouts, 0, Printer.new(64)),
      writer: none,
      block_bytes: 64,
    }

    with Spares = Buffers {} {
      for first in firsts {
        sink.add(Batch {
          first,
          count: 2,
          input: [],
          converted: Converted { output: [], suspects: [] },
        })
      }
    }

    false
  }) catch tasks.StopReport(_) {
    true
  }
}

test "a batch that's left out, repeated or out of order stops the conversion" {
  expect not is_out_of_turn([0, 2, 4])
  expect is_out_of_turn([0, 4]) and is_out_of_turn([0, 2, 2]) and is_out_of_turn([2, 0])
}
