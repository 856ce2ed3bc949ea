import system { FakeDisk }

with Fs, Disk, FileInfo, FileControl = FakeDisk.new()

type Jam { index: Size }

// Saves the numbers below `count`, which take varied times to make, and returns their sum.
fn save_numbers(count: Size, jam: Size?) -> Size {
  run(
    count,
    :file("out"),
    () => 0,
    (edit _, index, edit out) => {
      _ = tasks.sleep(Duration.from_ms(index * 7 % 5))
      if jam == index { fail Jam { index } }
      out.push(u8(index))
      index
    },
  )
}

test "pieces are written in order, however the cores take turns" (count: u8) {
  simulate(only: [], () => {
    expect save_numbers(count % 40, none) == List.filled_by(count % 40, i => i).sum()
  })

  expect io.read("out") == List.filled_by(count % 40, i => u8(i))
}

test "a piece that fails leaves the file as it was, whichever core was making it" {
  io.save("out", "earlier")
  index = each(0, 1, 2, 11, 29)
  expect save_numbers(30, index) fails Jam(_)
  expect io.read_text("out") == "earlier"
}
