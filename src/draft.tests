import sim
import system { FakeDisk }

with Fs, Disk, FileInfo, FileControl = FakeDisk.new()

type Jam { index: Size }

const contents: List<u8> = List.filled_by(23, i => u8(i + 1))

// Saves `contents` in pieces that take varied times to make, with several syncs on the way.
fn save_contents(jam: Size?) -> Size {
  save(
    "out",
    contents.size,
    2,
    () => 0,
    (edit _, index, edit out) => {
      _ = tasks.sleep(Duration.from_ms(index * 7 % 5))
      if jam == index { fail Jam { index } }
      out.copy_from(contents[2 * index..].first_items(2))
      index
    },
    sync_step: 5,
  )
}

test "every piece gets to its place, however the cores take turns" {
  expect simulate(only: [], () => save_contents(none)) == 66
  expect io.read("out") == contents
}

test "a piece that fails leaves the file as it was, and no draft" {
  io.save("out", "earlier")
  expect save_contents(each(0, 1, 2, 11)) fails Jam(_)
  expect io.read_text("out") == "earlier"
  expect io.list_names(".") == ["out"]
}

test "on a failing disk, the file is old or new, and a save that succeeds outlasts a power cut" {
  io.save("out", "earlier")
  is_saved = simulate(() => {
    _ = save_contents(none) catch _ { return false }
    true
  })

  Disk.restart(Sim.below(9))
  expect io.read("out") == contents or (not is_saved and io.read_text("out") == "earlier")
}
