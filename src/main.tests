// These tests run the real main on a simulated machine.

import server/scenarios { CommandResult, run_command, write_file }
import ./plain

const big_layout = """
  model Big id 2 size 6
  name at 0 length 4
  number tune 4:8 -100..100 default 0
  choice wave 5:2 [saw square organ] default saw
  """

fn big_bank() -> List<u8> {
  plain.bank(2, [concat(["Pad ", [0xfe, 1]]), concat(["Org ", [90, 2]])])
}

fn with_files(scene: fn()) {
  scenarios.run(main, autostart: false, files: [("big", big_layout)], () => {
    write_file("bank", big_bank())
    scene()
  })
}

fn refusal(exit_code: Int, message: Str) -> CommandResult {
  CommandResult { exit_code, stderr: "patchmig: {message}\n" }
}

test "show prints every value" with scenarios {
  with_files(() => {
    stdout = "1 \"Pad\"\n  tune -2\n  wave square\n2 \"Org\"\n  tune 90\n  wave organ\n"
    expect run_command("show bank --layout big") == CommandResult { stdout }
  })
}

test "a preset's name can't control the terminal" with scenarios {
  with_files(() => {
    write_file("bank", plain.bank(2, [[0x1b, '"', '\\', 0x9b, 0, 0]]))
    expect run_command("show bank --layout big").stdout.starts_with(`1 "\x1b\x22\x5c\x9b"`)
  })
}

test "show says what's wrong with its input" with scenarios {
  with_files(() => {
    write_file("cut", big_bank()[..30])
    write_file("typo", big_layout + "\nnumbr")
    expect run_command("show cut --layout big")
      == refusal(1, "cut: dump 2, at byte 24: it's cut short")
    expect run_command("show x --layout big") == refusal(2, "x: no such file or folder")
    expect run_command("show bank --layout typo")
      == refusal(2, "typo:5: a line can't start with `numbr` here")
  })
}
