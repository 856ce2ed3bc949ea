// Reads a bank from its file a run at a time, so that a long one is never all in memory.

import cores
import io
import ./bank { BadBank, Run }
import ./dump { PresetCount }
import ./layout { Layout }

// A file that's no longer than this is read whole.
const short_file_size = 1 << 16

pub type BankFile {
  contents: Contents,
  pub readonly layout: read Layout,
  pub readonly count: PresetCount,
}

// A pipe can't be read twice, so it's held too.
type Contents = held(List<u8>) | open(io.File, io.Stat)

// A failure to read, as opposed to one to write.
pub data Unreadable { error: io.Error }

// Checks the first dump and the file's length. The other dumps are checked whenever they're read.
pub fn open(path: Path, layout: read Layout) -> BankFile {
  contents = Contents.of(path) catch error { fail Unreadable { error } }
  var start = List<u8>()
  contents.read(0, dump.max_total_size, edit start)
  count = bank.count_of(layout, start)
  size = contents.size()
  file = BankFile { contents, layout, count }
  if size != count * dump.total_size(layout.preset_size) { file.verify() }
  file
}

// Checks the whole bank, on all cores. The same bank always gets the same refusal.
pub fn BankFile.verify(self) {
  share = bank.share_to_verify(@layout.preset_size)
  starts = List.filled_by(@count.ceil_div(share), i => i * share)
  cores.fold(starts, :in_order, (), start => @verify_share(start, share), (edit _, take _) => {})
  bank.verify_end(@layout, @count, @contents.size())
}

fn BankFile.verify_share(self, start: PresetCount, share: Size) {
  // A damaged dump may say that it's of any size.
  var buffer = List<u8>()
  @with_run(start, share, edit buffer, run => run.verify(), margin: dump.max_total_size)
}

// Reads `share` dumps from `start` on, or as many as are left, and `margin` bytes after them.
pub fn BankFile.with_run<T: Owned>(
  self,
  start: PresetCount,
  share: Size,
  edit buffer: List<u8>,
  work: fn(Run) -> T fails BadBank,
  margin: Size = 0,
) -> T {
  end = min(start + share, @count)
  stride = dump.total_size(@layout.preset_size)
  @contents.read(start * stride, (end - start) * stride + margin, edit buffer)
  work(Run(@layout, buffer, start, end, @count))
}

fn Contents.of(path: Path) -> Contents {
  if io.stat(path) is some(stat) and stat.kind == :file and stat.size > short_file_size {
    file = io.open(path)
    opened = file.stat()
    return :open(file, opened)
  }

  :held(io.read(path))
}

fn Contents.size(self) -> Size {
  match self {
    :held(bytes) => bytes.size
    :open(_, stat) => stat.size
  }
}

// Sets `into` to the `size` bytes from `at` on, or as many as there are.
fn Contents.read(self, at: Size, size: Size, edit into: List<u8>) {
  match self {
    :held(bytes) => {
      into.clear()
      into.extend(bytes[min(at, bytes.size)..].first_items(size))
    }
    :open(file, opened) => {
      into.grow_to(size, 0)
      found = read_unchanged(file, opened, at, edit into[..size]) catch error {
        fail Unreadable { error }
      }

      into.truncate(found)
    }
  }
}

// Runs that are read at different times have to be of the same bank.
fn read_unchanged(file: io.File, opened: io.Stat, at: Size, edit into: [u8]) -> Size {
  found = file.read_at(at, edit into)
  if file.stat() != opened { fail file.error(:changed) }
  found
}
