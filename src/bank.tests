import io
import system { FakeDisk }
import ./bank_file
import ./layout_parser
import ./plain

const tiny = layout_parser.parse("""
  model Tiny id 3 size 2
  number tune 0:8 -50..50 default 0
  choice wave 1:5 [saw square=17] default saw
  """)

const dump_size = 20

fn bank_of(count: Size) -> List<u8> { plain.bank(3, List.filled_by(count, i => [u8(i % 50), 17])) }

with Fs, Disk, FileInfo, FileControl = FakeDisk.new()

// Returns how many presets the bank has.
fn verify(layout: Layout, bytes: [u8]) -> PresetCount {
  Fs.files["bank"] = bytes
  {
    file = bank_file.open("bank", layout)
    file.verify()
    file.count
  } catch bank_file.Unreadable(_) {
    panic("the disk is sound")
  }
}

fn verdict(bytes: [u8]) -> Text {
  count = verify(tiny, bytes) catch e { return e.message(tiny) }
  "{count} presets"
}

test "a sound bank is accepted, at the edges of a batch" {
  count = each(1, 31, 32, 33, 63, 64, 65)
  expect verdict(bank_of(count)) == "{count} presets"
}

test "any flipped bit, lost byte or extra byte is noticed, and so is a cut" {
  bytes = bank_of(3)
  for at in 0..bytes.size {
    for bit in 0..8 {
      var flipped = copy bytes
      flipped[at] ^= u8(1) << bit
      expect verdict(flipped).starts_with("dump {at / dump_size + 1}, ")
    }

    expect verify(tiny, bytes[..at] + bytes[at + 1..]) fails :damaged(_, _)
    expect verify(tiny, concat([bytes[..at], [0], bytes[at..]])) fails :damaged(_, _)
    if at > 0 {
      expect verdict(bytes[..at]).starts_with("dump {at / dump_size + 1}, ")
    }
  }
}

test "whole dumps can't be lost, repeated, added or taken from another model" {
  bytes = bank_of(3)
  misplaced = "dump 2, at byte 20: it's out of order, or from another bank"
  foreign = plain.bank(4, [[0, 0], [0, 0], [0, 0]])
  expect verdict([]) == "it's empty"
  expect verdict(bytes[20..]) == "dump 1, at byte 0: it's out of order, or from another bank"
  expect verdict(bytes[..40]) == "dump 3, at byte 40: it's missing"
  expect verdict(bytes[..20] + bytes[40..]) == misplaced
  expect verdict(bytes[..20] + bytes) == misplaced
  expect verdict(bytes[..20] + foreign[20..]) == misplaced
  expect verdict(bytes + bytes) == "there's more after the last dump, at byte 60"
}

test "a bank for another model is refused" {
  expect verdict(plain.bank(4, [[0, 0]]))
    == "its presets have id 4 and size 2, but Tiny's have id 3 and size 2"
  expect verify(tiny, plain.bank(3, [[0, 0, 0]])) fails :other_model(_)
}

test "a value that the layout doesn't allow is damage, even under a good checksum" {
  sound: List<List<u8>> = List.filled(40, [206, 0])
  expect verdict(plain.bank(3, sound + [[205, 0]]))
    == "dump 41, at byte 800: tune has code 205, which the layout doesn't allow"
  expect verdict(plain.bank(3, [[51, 0]]))
    == "dump 1, at byte 0: tune has code 51, which the layout doesn't allow"
  expect verdict(plain.bank(3, [[0, 1]]))
    == "dump 1, at byte 0: wave has code 1, which the layout doesn't allow"
}

test "the first damage is the one reported, whichever core finds it" {
  share = share_to_verify(2)
  count = 3 * share + 1
  index = each(share - 1, share, 2 * share, count - 1)
  var bytes = bank_of(count)
  bytes[index * dump_size + 12] ^= 1
  bytes[(count - 1) * dump_size + 13] ^= 1
  expect verdict(bytes).starts_with("dump {index + 1}, ")
}

test "a dump at the end of a share is judged by the size that it says it has" {
  share = share_to_verify(2)
  var bytes = bank_of(share + 100)
  bytes[(share - 1) * dump_size + 4] = 1
  expect verdict(bytes).ends_with(": a byte inside it has its top bit set")
}

test "a long bank can't be cut or added to either" {
  bytes = bank_of(4000)
  expect verdict(bytes) == "4000 presets"
  expect verdict(bytes[..79_980]) == "dump 4000, at byte 79980: it's missing"
  expect verdict(bytes[..79_999]) == "dump 4000, at byte 79980: it's cut short"
  expect verdict(concat([bytes, [0]])) == "there's more after the last dump, at byte 80000"
}

test "a file that changes between two passes isn't read on" {
  bytes = bank_of(4000)
  Fs.files["bank"] = bytes
  file = bank_file.open("bank", tiny)
  file.verify()
  io.open_to_write("bank").add([0])
  expect file.verify() fails bank_file.Unreadable { error: io.Error { reason: :changed, .. } }
}

test "of several wrong values, the one that's named is in the first 32 presets that have any" {
  var presets: List<List<u8>> = List.filled(70, [0, 0])
  (presets[40], presets[50]) = ([0, 1], [51, 0])
  expect verdict(plain.bank(3, presets)).starts_with("dump 51, at byte 1000: tune ")
  presets[31] = [0, 1]
  expect verdict(plain.bank(3, presets)).starts_with("dump 32, at byte 620: wave ")
}

test "a top bit is damage, even under a good checksum" {
  second = plain.framed([0x7d, 3, 2, 0, 1, 0, 0, 2, 0, 0, each(0, 0x80), 0, 0x80])
  expect verdict(bank_of(2)[..dump_size] + second)
    == "dump 2, at byte 20: a byte inside it has its top bit set"
}
