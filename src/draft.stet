// Saves a file whose pieces all have a known place, so that every core can write its own.
//
// The steps are those of `io.save`: write a hidden draft, sync it, rename it, and sync the folder.
// They're spelled out here to get at the draft. Another thread then syncs it while it's being
// written, which keeps the disk busy from the start and leaves little for the last sync.

import cores
import io
import system { Disk, FileId, FsError, OpenFile }
import tasks
import ./conveyor

const progressed = tasks.Notify.new()

// Like `conveyor.run`, for a file of `size` bytes. Every piece but the last has `piece_size` of
// them, and `make` has to set them all.
pub fn save<W, E: Copy>(
  path: Path,
  size: Size,
  piece_size: Size,
  start: concurrent fn() -> W,
  make: concurrent fn(edit W, Size, edit [u8]) -> Size fails E,
  sync_step: Size = 1 << 22,  // how much is written before it's worth a sync
) -> Size fails E | io.Error {
  // The draft takes the file's place only once it has been filled.
  claim before finish { fill returned _ }

  // The library knows what to do with a link or a device, and how to word a refusal.
  (folder, file) = take begin(path)
    else return conveyor.run(
      size.ceil_div(piece_size),
      :file(path),
      start,
      (edit worker, index, edit piece) => {
        piece.grow_to(min(piece_size, size - index * piece_size), 0)
        make(edit worker, index, edit piece)
      },
    )

  {
    sum = fill(path, file.id(), size, piece_size, sync_step, start, make)
    finish(folder, file) catch FsError(reason) { fail io.error(path, reason) }
    sum
  } catch e {
    _ = Disk.unlink(file)
    fail e
  }
}

// Returns the folder and a new draft in it, if `path` is an ordinary place for a file.
fn begin(path: Path) -> (OpenFile, OpenFile)? {
  text = path.display()
  if text.ends_with("/") or (text.starts_with("/dev/") and not text.starts_with("/dev/shm/")) {
    return none
  }

  existing = io.stat_no_follow(path) catch _ { return none }
  if existing is some(stat) and stat.kind != :file { return none }

  name = try path.name()
  :ok(folder) = take Disk.open_to_change(:path(path)) else return none
  :ok(file) = take Disk.draft(folder, name.bytes, :writable, none) else return none
  (folder, file)
}

fn finish(folder: OpenFile, file: OpenFile) fails FsError {
  claim before Disk.publish(published) {
    published == file.id() and Disk.sync(file.id()) returned :done
  }

  if Disk.sync(file, true) is :failed(reason) { fail reason }
  match Disk.publish(file, false, false) {
    :done => {}
    :failed(reason) => fail reason
    :canceled => fail :canceled
    :timed_out | :malformed => fail :other
  }

  // Not every folder can be synced.
  match Disk.sync(folder, true) {
    :done | :failed(:invalid | :unsupported) => {}
    :failed(reason) => fail reason
  }
}

fn fill<W, E: Copy>(
  path: Path,
  file: FileId,
  size: Size,
  piece_size: Size,
  sync_step: Size,
  start: concurrent fn() -> W,
  make: concurrent fn(edit W, Size, edit [u8]) -> Size fails E,
) -> Size fails E | io.Error {
  count = size.ceil_div(piece_size)
  writers = conveyor.cores_for(count)
  syncers = Int(size > sync_step)

  // Without its blocks, a write would wait for each sync. If there's no room, a write says so.
  if syncers > 0 { _ = Disk.reserve(file, 0, size) }

  with Progress = Counts { size, count, sync_step } {
    cores.each(writers + syncers, core => {
      if core >= writers { return sync_along(path, file) }

      write_pieces(path, file, size, piece_size, start(), make)
    })

    Progress.total()
  }
}

// One core's part of the work.
fn write_pieces<W, E>(
  path: Path,
  file: FileId,
  size: Size,
  piece_size: Size,
  take worker: W,
  make: fn(edit W, Size, edit [u8]) -> Size fails E,
) fails E | io.Error {
  // It writes every piece that it's given, and stops only when there are no more.
  claim if succeeds { Progress.next_index returned none }
  claim if succeeds {
    after Progress.next_index() returned some(given) { is_written(given) }
  }

  var piece = List<u8>()
  while Progress.next_index() is some(index) {
    if tasks.is_canceled() { fail io.error(path, :canceled) }

    tally = write_piece(path, file, size, piece_size, index, edit worker, make, edit piece)
    Progress.add(piece.size, tally)
  }
}

spec fn is_written(given: Int) -> Bool {
  any write_piece(index: index) returned _ { index == given }
}

fn write_piece<W, E>(
  path: Path,
  file: FileId,
  size: Size,
  piece_size: Size,
  index: Size,
  edit worker: W,
  make: fn(edit W, Size, edit [u8]) -> Size fails E,
  edit piece: List<u8>,
) -> Size fails E | io.Error {
  // The whole piece goes to its own place.
  claim if succeeds { piece.size == min(piece_size, size - index * piece_size) }
  claim if succeeds {
    any Disk.write_at(to, at, bytes) returned outcome {
      to == file and at == index * piece_size and bytes == piece and outcome is not :failed(_)
    }
  }

  at = index * piece_size
  length = min(piece_size, size - at)
  piece.grow_to(length, 0)
  piece.truncate(length)
  tally = make(edit worker, index, edit piece)
  if Disk.write_at(file, at, piece) is :failed(reason) { fail io.error(path, reason) }
  tally
}

fn sync_along(path: Path, file: FileId) fails io.Error {
  while progressed.wait_for_item(() => Progress.next_sync()) is :ok(true) {
    if Disk.sync(file, false) is :failed(reason) { fail io.error(path, reason) }
  }
}

locked port Progress = Counts { next_index, add, next_sync, total }

type Counts {
  size: Size,
  count: Size,
  sync_step: Size,
  started: Size = 0,
  written: Size = 0,
  synced: Size = 0,
  sum: Size = 0,
}
  claim every method except [next_index] { @started == old @started }
  claim every method { @count == old @count }

fn Counts.next_index(edit self) -> Size? {
  // Each index is given out once, and none is passed over.
  claim if old @started == @count {
    result is none and @started == @count
  } else {
    result == old @started and @started == old @started + 1
  }

  if @started == @count { return none }

  @started += 1
  @started - 1
}

fn Counts.add(edit self, bytes: Size, tally: Size) {
  @written += bytes
  @sum += tally
  if @written == @size or @written - @synced >= @sync_step { progressed.wake_all() }
}

// Returns true if it's time for a sync, false if everything is written, and none to wait.
fn Counts.next_sync(edit self) -> Bool? {
  if @written == @size { return false }
  if @written - @synced < @sync_step { return none }

  @synced = @written
  true
}

fn Counts.total(self) -> Size {
  // A proof can't see that every core ran, so this makes sure that no piece was left out.
  require @started == @count, @written == @size

  @sum
}
