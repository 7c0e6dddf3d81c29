// The command line. README.md describes the commands and their exit codes.
import cli
import io
import system
import ./drawing
import ./layout { Layout, lay_out }
import ./listing
import ./parser
import ./plan

// Converts records between two compilers' bit-field layouts.
data Options { command: Command }

type Command =
  | layout(description: cli.File, Selection)  // draw both layouts side by side
  | plan(description: cli.File, Selection)    // print the shifts and masks that convert a record

data Selection {
  from: Text,     // the platform that the records come from
  to: Text,       // the platform that they're for
  record: Text?,  // which struct, if the description has several
}

Options is cli.Cli { command as "COMMAND" }

Selection is cli.Cli {
  from as "--from PLATFORM", to as "--to PLATFORM", record as "--record NAME"
}

const exit_failed: u8 = 2

// A mistake in what the command was given.
type Refusal { message: Text }

// One record, as two platforms lay it out.
type Layouts { record_name: Text, from: Layout, to: Layout }

fn load(file: cli.File, selection: Selection) -> Layouts {
  // Only comments can have anything but ASCII, so any old code page will do.
  text = io.read(file.path()).utf8_lossy()
  description = parser.parse(text) catch e {
    fail Refusal { message: "{file.text()}:{e.line}:{e.column}: {e.message}" }
  }

  record = choose(description.records, selection.record, "--record")
  from = choose(description.platforms, selection.from, "--from")
  to = choose(description.platforms, selection.to, "--to")
  (Layouts {
    record_name: record.name,
    from: lay_out(record, from),
    to: lay_out(record, to),
  }) catch e {
    fail Refusal { message: "{file.text()}:{e.line}: {e.problem}" }
  }
}

// The name may be left out if there's only one choice.
fn choose<T: Copy>(choices: Map<Text, T>, name: Text?, option: Str) -> T {
  if choices.is_empty() {
    fail Refusal { message: "the description has nothing for {option} to name" }
  }

  if name is none and choices.values() is [only] { return only }
  if name is some(wanted) and choices.get(wanted) is some(found) { return found }
  fail Refusal { message: "{option} has to be one of: {choices.keys().join(" ")}" }
}

fn run(command: Command) -> u8 {
  match command {
    :layout(description, selection) => {
      layouts = load(description, selection)
      io.write_stdout(drawing.draw(layouts.record_name, layouts.from, layouts.to))
      0
    }
    :plan(description, selection) => {
      layouts = load(description, selection)
      io.write_stdout(listing.list(plan.build(layouts.from, layouts.to)))
      0
    }
  }
}

fn main() -> u8 {
  options = cli.read<Options>("repack") catch e { return cli.report(e) }
  run(options.command) catch e {
    message = match e {
      Refusal(refusal) => refusal.message
      io.Error(error) => error.unquoted()
    }

    io.report(exit_failed, "repack: {system.unquoted_line(message)}")
  }
}
