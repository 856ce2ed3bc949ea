// Reads a bank from its file a run at a time, so that a long one is never all in memory.

import cores
import io
import ./bank { BadBank, Run }
import ./dump { PresetCount }
import ./layout { Layout }

// A file that's no longer than this is read whole.
const short_file_size = 1 << 16

pub type BankFile {
  contents: Contents,
  pub readonly layout: read Layout,
  pub readonly count: PresetCount,
}
  // There's just room for the dumps, so nothing can follow the last.
  claim @contents.size() == @count * dump.total_size(@layout.preset_size)

// A pipe can't be read twice, so it's held too.
type Contents = held(List<u8>) | open(io.File, io.Stat)

// A failure to read, as opposed to one to write.
pub data Unreadable { error: io.Error }

// Whether this is what the file holds, going by its size and by every read of it so far.
pub spec fn BankFile.holds(self, bytes: [u8]) -> Bool { @contents.are(bytes) }

spec fn Contents.are(self, bytes: [u8]) -> Bool {
  match self {
    :held(held) => held == bytes
    :open(file, stat) => stat.size == bytes.size and io.holds(file.name, bytes)
  }
}

// Checks the first dump and the file's length. The other dumps are checked whenever they're read.
pub fn open(path: Path, layout: read Layout) -> BankFile {
  claim if succeeds { identical(result.layout, layout) }

  contents = Contents.of(path) catch error { fail Unreadable { error } }
  var start = List<u8>()
  contents.read(0, dump.max_total_size, edit start)
  count = bank.count_of(layout, start)
  size = contents.size()

  // A damaged dump is a better reason for a wrong length than any other.
  if size != count * dump.total_size(layout.preset_size) { contents.verify(layout, count) }
  bank.verify_end(layout, count, size)
  BankFile { contents, layout, count }
}

// Checks the whole bank, on all cores. The same bank always gets the same refusal.
pub fn BankFile.verify(self) {
  claim never uses files except [files.read]
  claim every bytes: List<u8> {
    if succeeds and @holds(bytes) { bank.is_bank(@layout, bytes, @count) }
  }

  @contents.verify(@layout, @count)
}

// Reads `share` dumps from `start` on, or as many as are left.
pub fn BankFile.with_run<T: Owned>(
  self,
  start: PresetCount,
  share: Size,
  edit buffer: List<u8>,
  work: fn(Run) -> T fails BadBank,
) -> T {
  end = min(start + share, @count)
  stride = dump.total_size(@layout.preset_size)
  @contents.read(start * stride, (end - start) * stride, edit buffer)
  work(Run(@layout, buffer, start, end, @count))
}

fn Contents.verify(self, layout: Layout, count: PresetCount) {
  claim every bytes: List<u8> {
    if succeeds and @are(bytes) { bank.are_sound(layout, bytes, 0, count, count) }
  }

  share = bank.share_to_verify(layout.preset_size)
  starts = List.filled_by(count.ceil_div(share), i => i * share)
  cores.fold(
    starts,
    :in_order,
    (),
    start => @verify_share(layout, count, start, share),
    (edit _, take _) => {},
  )
  prove every bytes: List<u8> {
    if @are(bytes) { bank.are_sound(layout, bytes, 0, count, count) }
  } by {
    prove every i in 0..starts.size {
      bank.are_sound(layout, bytes, starts[i], min(starts[i] + share, count), count)
    }

    bank.shares_cover(layout, bytes, count, share)
  }
}

fn Contents.verify_share(
  self,
  layout: Layout,
  count: PresetCount,
  start: PresetCount,
  share: Size,
) {
  claim every bytes: List<u8> {
    if succeeds and @are(bytes) {
      bank.are_sound(layout, bytes, start, min(start + share, count), count)
    }
  }

  end = min(start + share, count)
  stride = dump.total_size(layout.preset_size)

  // A damaged dump may say that it's of any size, so this reads past the last.
  var buffer = List<u8>()
  @read(start * stride, (end - start) * stride + dump.max_total_size, edit buffer)
  Run(layout, buffer, start, end, count).verify()
}

fn Contents.of(path: Path) -> Contents {
  if io.stat(path) is some(stat) and stat.kind == :file and stat.size > short_file_size {
    file = io.open(path)
    opened = file.stat()
    return :open(file, opened)
  }

  :held(io.read(path))
}

fn Contents.size(self) -> Int {
  match self {
    :held(bytes) => bytes.size
    :open(_, stat) => stat.size
  }
}

// Sets `into` to the `size` bytes from `at` on, or as many as there are.
fn Contents.read(self, at: Size, size: Size, edit into: List<u8>) {
  claim every bytes: List<u8> {
    if succeeds and @are(bytes) {
      into == bytes[min(at, bytes.size)..min(at + size, bytes.size)]
    }
  }

  match self {
    :held(bytes) => {
      into.clear()
      into.extend(bytes[min(at, bytes.size)..].first_items(size))
    }
    :open(file, opened) => {
      into.grow_to(size, 0)
      found = read_unchanged(file, opened, at, edit into[..size]) catch error {
        fail Unreadable { error }
      }

      into.truncate(found)
    }
  }
}

// Runs that are read at different times have to be of the same bank.
fn read_unchanged(file: io.File, opened: io.Stat, at: Size, edit into: [u8]) -> Size {
  found = file.read_at(at, edit into)
  if file.stat() != opened { fail file.error(:changed) }
  found
}
