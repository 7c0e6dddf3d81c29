// Refuses a conversion that would harm its own files, under whatever names they're given.
import cli
import io
import ./hidden_files

pub type Hazard =
  | messages_go_to_a_file  // Nothing may be said about this one, since that would do the harm.
  | output_is_an_input
  | findings_go_to_a_file
  | save_removes(file: Text, output: Text)

// Fails with the first hazard that it finds. It has to be called before anything is printed.
pub fn require_safe(description: cli.File, input: cli.File, output: cli.File) {
  // This comes first, because any other failure would be reported into that file.
  if is_logged_to(description) or is_logged_to(input) or is_logged_to(output) {
    fail Hazard.messages_go_to_a_file
  }

  if io.is_same_file(input.path(), output.path())
      or io.is_same_file(description.path(), output.path()) {
    fail Hazard.output_is_an_input
  }

  if is_printed_to(description) or is_printed_to(input) or is_printed_to(output) {
    fail Hazard.findings_go_to_a_file
  }

  for file in [description, input] {
    if hidden_files.save_may_remove(output.path(), file.path()) {
      fail Hazard.save_removes(file.text(), output.text())
    }
  }
}

// This mustn't fail, since the error could be logged into one of the other files. A name that can't
// be looked up is refused later.
fn is_logged_to(file: cli.File) -> Bool {
  is_redirected("/dev/stderr", file) catch _ { false }
}

fn is_printed_to(file: cli.File) -> Bool { is_redirected("/dev/stdout", file) }

// Whether a standard stream goes to this file. A terminal or /dev/null may well be shared.
fn is_redirected(stream: Path, file: cli.File) -> Bool {
  io.stat(file.path())?.kind is some(:file) and io.is_same_file(file.path(), stream)
}
