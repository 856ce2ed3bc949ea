// These tests run the real main on a simulated machine.

import server/scenarios {
  CommandResult, check_all_or_nothing, check_concurrent, read_file, read_file_bytes, run_command,
  start_command, write_file,
}
import ./plain

const big_layout = """
  model Big id 2 size 6
  name at 0 length 4
  number tune 4:8 -100..100 default 0
  choice wave 5:2 [saw square organ] default saw
  """

const small_layout = """
  model Small id 1 size 4
  name at 1 length 3
  number tune 0:7 -50..50 bias 64 default 0
  choice wave 0.7:1 [square saw] default saw
  substitute wave organ -> square
  """

fn big_bank() -> List<u8> {
  plain.bank(2, [concat(["Pad ", [0xfe, 1]]), concat(["Org ", [90, 2]])])
}

fn with_files(scene: fn()) {
  scenarios.run(
    main,
    autostart: false,
    files: [("big", big_layout), ("small", small_layout)],
    () => {
      write_file("bank", big_bank())
      scene()
    },
  )
}

fn refusal(exit_code: Int, message: Str) -> CommandResult {
  CommandResult { exit_code, stderr: "patchmig: {message}\n" }
}

test "show prints every value" with scenarios {
  with_files(() => {
    stdout = "1 \"Pad\"\n  tune -2\n  wave square\n2 \"Org\"\n  tune 90\n  wave organ\n"
    expect run_command("show bank --layout big") == CommandResult { stdout }
  })
}

test "a preset's name can't control the terminal" with scenarios {
  with_files(() => {
    write_file("bank", plain.bank(2, [[0x1b, '"', '\\', 0x9b, 0, 0]]))
    expect run_command("show bank --layout big").stdout.starts_with(`1 "\x1b\x22\x5c\x9b"`)
  })
}

test "show says what's wrong with its input" with scenarios {
  with_files(() => {
    write_file("cut", big_bank()[..30])
    write_file("typo", big_layout + "\nnumbr")
    expect run_command("show cut --layout big")
      == refusal(1, "cut: dump 2, at byte 24: it's cut short")
    expect run_command("show x --layout big") == refusal(2, "x: no such file or folder")
    expect run_command("show bank --layout typo")
      == refusal(2, "typo:5: a line can't start with `numbr` here")
  })
}

const totals = "2 presets from Big to Small: 1 unchanged, 1 changed\n"

test "migrate reports each preset, and saves the new bank if it's asked to" with scenarios {
  with_files(() => {
    stdout = """
      1 "Pad": unchanged
      2 "Org": changed
        clipped      tune 90 -> 50
        substituted  wave organ -> square
      {totals}
      """

    expect run_command("migrate bank --from big --to small") == CommandResult { stdout }
    expect run_command("migrate bank --from big --to small -q") == CommandResult { stdout: totals }
    expect run_command("migrate bank --from big --to small -q -o new").stdout == totals
    expect run_command("migrate bank --from big --to small -o new") == CommandResult { stdout }
    expect read_file_bytes("new") == plain.bank(1, [concat([[62], "Pad"]), concat([[114], "Org"])])
  })
}

test "a comment ends at a lone CR, so the parameters below it are migrated" with scenarios {
  with_files(() => {
    write_file("big", big_layout.replace("\n", " # mk II\r"))
    write_file("small", small_layout.replace("\n", " # mk I\r"))
    expect run_command("migrate bank --from big --to small -q -o new").stdout == totals
    expect read_file_bytes("new") == plain.bank(1, [concat([[62], "Pad"]), concat([[114], "Org"])])
  })
}

test "a damaged bank gets no report, and leaves the output as it was" with scenarios {
  with_files(() => {
    var bytes = big_bank()
    bytes[38] ^= 1
    write_file("bank", bytes)
    write_file("new", "earlier")
    expect run_command("migrate bank --from big --to {each("big", "small")} -o new")
      == refusal(1, "bank: dump 2, at byte 24: its checksum is wrong")
    expect read_file("new") == "earlier"
  })
}

test "an input is never overwritten" with scenarios {
  with_files(() => {
    input = each("bank", "big", "small")
    before = read_file_bytes(input)
    expect run_command("migrate bank --from big --to small -o ./{input}")
      == refusal(2, "--out would overwrite {input}")
    expect read_file_bytes(input) == before
  })
}

test "migrate says when the layouts conflict, or it can't save" with scenarios {
  with_files(() => {
    write_file("twin", small_layout.replace("id 1", "id 2"))
    expect run_command("migrate bank --from big --to twin")
      == refusal(2, "the layouts differ, but both have id 2")
    expect run_command("migrate bank --from big --to small -o no/new")
      == refusal(3, "no/new: no such file or folder")
    expect run_command("migrate bank --from big --to small -o new/")
      == refusal(3, "new/: the path or the operation is invalid")
  })
}

test "whatever fails, the output is the old file or the whole new bank" with scenarios {
  with_files(() => {
    write_file("new", "earlier")
    check_all_or_nothing("migrate bank --from big --to small -o new")
  })
}

test "two runs that save to one file act as if one came after the other" with scenarios {
  with_files(
    () => check_concurrent(
      "migrate bank --from big --to small -o new",
      "migrate bank --from big --to big -o new",
    )
  )
}

test "the new bank is saved even if nobody reads a long report" with scenarios {
  with_files(() => {
    bytes = plain.bank(2, List.filled(8000, concat(["Pad ", [0, 0]])))
    write_file("bank", bytes)
    process = start_command("migrate bank --from big --to big -o new")
    process.close_output()
    expect process.wait_for_exit(1m) == 141
    expect read_file_bytes("new") == bytes
  })
}

test "damage deep in a long bank is told before any other trouble, and nothing is written"
    with scenarios {
  with_files(() => {
    var bytes = plain.bank(2, List.filled(30_000, concat(["Pad ", [0, 0]])))
    for index in [29_999, 20_000] { bytes[index * 24 + 14] ^= 1 }
    write_file("bank", bytes)
    write_file("new", "earlier")
    options = each("", " -q", " -o new", " -o no/new", " -o bank")
    expect run_command("migrate bank --from big --to small{options}")
      == refusal(1, "bank: dump 20001, at byte 480000: its checksum is wrong")
    expect read_file("new") == "earlier"
  })
}
