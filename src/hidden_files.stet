// A save writes a hidden file beside its output, and first removes one that an interrupted run left
// under that name. Stet's library doesn't say what it calls them, so this repeats its rule, and
// test/salvage.py compares the two.
import file_details
import fnv
import io
import unix { FileInfo }

// A hidden file's name has this much of the output's, less up to 3 bytes of a cut UTF-8 character.
const most_name_bytes = 222

// Whether `file`, under any name, is one that a save to `output` may remove.
pub fn save_may_remove(output: Path, file: Path) -> Bool {
  given = file_details.metadata(file, follow: true) else return false
  if given.kind is not :file { return false }

  // A save that can't get to its folder removes nothing, and has its own message.
  target = file_details.resolve_link(output) catch io.Error { reason: :denied, .. } { return false }
  name = target.name() else return false
  folder = match FileInfo.open_parent(target, :read) {
    :ok(opened) => opened
    :failed(:missing | :not_folder | :denied) => return false
    :failed(reason) => fail io.error(output, reason)
  }

  // A save goes on to the next number while another run is using a file, so it may come to any of
  // them before the first that's free.
  var number = 1
  loop {
    match FileInfo.stat(folder.entry(hidden_name(name.bytes, number)), false) {
      :ok(hidden) => if hidden.is_same_file(given) { return true }
      :failed(:missing) => return false
      :failed(reason) => fail io.error(output, reason)
    }

    number += 1
  }
}

fn hidden_name(name: [u8], number: Int) -> List<u8> {
  var end = min(name.size, most_name_bytes)
  while end > most_name_bytes - 3 and name.get(end) is some(0x80..=0xbf) { end -= 1 }
  hash = fnv.hash_64(name.lower_ascii()).hex(16)
  suffix = if number == 1 { "" } else { "-{number}" }
  concat([".", name[..end], ".{hash}{suffix}.saving~"])
}

expect hidden_name("out.bin", 1) == ".out.bin.19f5523cd6722ec0.saving~".bytes
expect hidden_name("OUT.bin", 2) == ".OUT.bin.19f5523cd6722ec0-2.saving~".bytes
