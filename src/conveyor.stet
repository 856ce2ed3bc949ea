// Makes the pieces of an output on all cores, and writes them in order.
//
// The first core writes, and makes a piece itself whenever the next one isn't ready. A few buffers
// go round and round, so the memory that's used doesn't depend on how long the output is.

import cores
import io
import tasks

// More would only wait for the writing, and hold memory.
const max_cores = 8
const buffers_per_core = 2

// Room for most pieces. What isn't used costs nothing, while growing leaves the old blocks behind.
const buffer_capacity = 1 << 20

const piece_made = tasks.Notify.new()
const buffer_freed = tasks.Notify.new()

pub type Output = file(Path) | stdout | nowhere

// Calls `make` for each index up to `count`, with an empty buffer and a worker that `start` has
// made for that core. Returns the sum of its results. If a call fails, a file is left as it was.
pub fn run<W, E: Copy>(
  count: Size,
  output: Output,
  start: concurrent fn() -> W,
  make: concurrent fn(edit W, Size, edit List<u8>) -> Size fails E,
) -> Size fails E | io.Error {
  core_count = cores_for(count)
  with Belt = Pieces { count, spare: List.filled(buffers_per_core * core_count, []) } {
    cores.each(core_count, core => {
      var worker = start()
      if core > 0 { return help(edit worker, make) }

      match output {
        :file(path) => io.save_with(path, write => lead(edit worker, make, write))
        :stdout => io.with_stdout(write => lead(edit worker, make, write))
        :nowhere => lead(edit worker, make, _ => {})
      }
    })

    Belt.total()
  }
}

// How many cores to make this many pieces on.
pub fn cores_for(count: Size) -> Size { min(cores.count(), count.clamp(1, max_cores)) }

fn lead<W, E>(
  edit worker: W,
  make: fn(edit W, Size, edit List<u8>) -> Size fails E,
  write: fn([u8]) fails io.Error,
) fails E | io.Error {
  loop {
    // The wait is canceled if another core has failed.
    :ok(job) = piece_made.wait_for_item(() => Belt.job_for_leader())
      else fail io.Error { path: "", reason: :canceled }
    match take job {
      :write(piece) => {
        write(piece)
        Belt.give_back(piece)
      }
      :make(index, buffer) => make_piece(edit worker, make, index, buffer)
      :stop => return
    }
  }
}

fn help<W, E>(edit worker: W, make: fn(edit W, Size, edit List<u8>) -> Size fails E) fails E {
  loop {
    match take buffer_freed.wait_for_item(() => Belt.job_for_helper()) {
      :ok(:make(index, buffer)) => make_piece(edit worker, make, index, buffer)
      else => return
    }
  }
}

fn make_piece<W, E>(
  edit worker: W,
  make: fn(edit W, Size, edit List<u8>) -> Size fails E,
  index: Size,
  take buffer: List<u8>,
) fails E {
  buffer.clear()
  buffer.reserve(buffer_capacity)
  tally = make(edit worker, index, edit buffer)
  Belt.deliver(index, buffer, tally)
}

type Job = write(List<u8>) | make(index: Size, buffer: List<u8>) | stop

locked port Belt = Pieces { job_for_leader, job_for_helper, deliver, give_back, total }

// Pieces are started in order, each with its buffer, so the next one to write never lacks one.
type Pieces {
  count: Size,
  spare: List<List<u8>>,
  ready: Map<Size, List<u8>> = Map(),
  started: Size = 0,
  written: Size = 0,
  sum: Size = 0,
  delivered: ProofOnly<SpecSet<Size>> = proof_only(SpecSet()),
}
  claim every index in 0..@written { @delivered.has(index) }
  claim every index, _ in @ready { @delivered.has(index) }
  claim every method except [deliver] { @delivered == old @delivered }
  claim every method except [job_for_leader] { @written == old @written }
  claim every method { @count == old @count }

fn Pieces.job_for_leader(edit self) -> Job? {
  // The pieces are written in order, and the leader stops only when every one has been made.
  claim if result is some(:write(piece)) {
    (old @ready).get(old @written) == piece and @written == old @written + 1
  } else {
    @written == old @written
  }

  claim if result is some(:stop) {
    @written == @count and every index in 0..@count { @delivered.has(index) }
  }

  if @written == @count { return :stop }
  if take @ready.swap_remove(@written) is some(piece) {
    @written += 1
    return :write(piece)
  }

  if @started < @count { @start_piece() } else { none }
}

fn Pieces.job_for_helper(edit self) -> Job? {
  if @started < @count { @start_piece() } else { :stop }
}

fn Pieces.start_piece(edit self) -> Job? {
  buffer = try @spare.pop()
  @started += 1
  if @started == @count { buffer_freed.wake_all() }
  :make(@started - 1, buffer)
}

fn Pieces.deliver(edit self, index: Size, take piece: List<u8>, tally: Size) {
  claim @delivered == (old @delivered).with_key(index), @ready.get(index) == old piece

  @delivered = proof_only(@delivered.with_key(index))
  @ready[index] = piece
  @sum += tally
  if index == @written { piece_made.wake_all() }
}

fn Pieces.give_back(edit self, take buffer: List<u8>) {
  @spare.push(buffer)
  buffer_freed.wake_one()
}

fn Pieces.total(self) -> Size {
  // A proof can't see that every core ran, so this makes sure that no piece was left out.
  require @written == @count

  @sum
}
