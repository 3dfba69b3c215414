// Reads the ledger that the command line names, and makes sure that it's all of one version.
import cli
import cores
import file_details
import io
import system
import unix
import ./ledger { Ledger }
import ./scanner { Detail }
import ./segment

// A regular file is read a piece at a time, on all cores. Anything else has to be read whole, and
// so does a file on standard input that's open for writing too, or partly read.
pub fn read_ledger(name: cli.FileOrDash, detail: Detail) -> Ledger {
  if name.path() is some(path) {
    reader = io.reader(path)
    if reader.size() is none { return ledger.parse(reader.read_all(), detail) }
    return read_file(io.open(path), detail)
  }

  file = io.open_stdin() else return ledger.parse(read_stdin(), detail)
  read_file(file, detail)
}

// Returns the rest of standard input. If that's a file, it mustn't change meanwhile.
fn read_stdin() -> List<u8> {
  unless_changed(
    () => file_details.metadata("/dev/stdin", follow: true),
    io.error("/dev/stdin", :busy),
    () => io.read_stdin(),
  )
}

// The quick reader doesn't say why it refuses a file, so the file is then read again, whole.
type Reading = accepted(Ledger) | refused(List<u8>)

// A mix of two versions may have a fault that neither has, so the check covers both readings.
fn read_file(file: io.File, detail: Detail) -> Ledger {
  reading = unless_changed(() => file_details.metadata_of(file), file.error(:busy), () => {
    Reading.accepted(read_in_pieces(file, detail)) catch segment.Refused(_) {
      Reading.refused(file.reader().read_all())
    }
  })

  match take reading {
    :accepted(records) => records
    :refused(bytes) => ledger.parse(bytes, detail)
  }
}

// Sorting reads the deliveries at random, which is quicker in huge pages. They'd only slow down a
// small ledger.
const huge_pages_from = 16 << 20

fn read_in_pieces(file: io.File, detail: Detail) -> Ledger {
  if detail.deliveries is :everyone and file.size() >= huge_pages_from { cores.use_huge_pages() }
  ledger.read(file.size(), detail, segment.max_bytes, (at, edit into) => {
    if file.read_at(at, edit into) < into.size { fail file.error(:busy) }  // It has been cut short.
  })
}

// Returns what `read` does, or fails with `busy` if the file that `look` describes changes
// meanwhile.
fn unless_changed<T>(
  look: fn() -> unix.Metadata? fails io.Error,
  busy: io.Error,
  read: fn() -> T fails io.Error,
) -> T {
  before = stamp_of(look())
  contents = read()
  if stamp_of(look()) != before { fail busy }
  contents
}

// What tells one version of a file from the next. `File.fail_if_changed` leaves out `changed`, so
// it would miss a save that puts the time back, as `cp -p` does.
data Stamp { size: Int, modified: system.FileTime, changed: system.FileTime }

// Only a regular file has one.
fn stamp_of(found: unix.Metadata?) -> Stamp? {
  file = try found
  if file.kind is not :file { return none }
  Stamp { size: file.size, modified: file.modified, changed: file.changed }
}
