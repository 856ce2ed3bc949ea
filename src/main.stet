// The command line, and all of the program's reading and writing.

import cli
import io
import system
import ./bank { Bank }
import ./layout { Layout }
import ./layout_parser
import ./listing

// Moves banks of synthesizer presets from one model to another.
type Command =
  | show(bank: cli.File, Show)  // print the values of every preset

data Show {
  layout: cli.File,  // the layout of the bank's model
}

Command is cli.Cli

table Trouble | exit_code: u8 {
  bad_bank    | 1
  bad_request | 2
  lost_output | 3
}

data Failure { trouble: Trouble, message: Text }

fn failure(trouble: Trouble, message: Str) -> Failure { Failure { trouble, message } }

fn main() -> u8 {
  command = cli.read<Command>("patchmig") catch e { return cli.report(e) }
  run(command) catch e {
    return io.report(e.trouble.exit_code, "patchmig: {system.unquoted_line(e.message)}")
  }

  0
}

fn run(command: Command) {
  match command {
    :show(file, options) => show(file, options)
  }
}

fn show(file: cli.File, options: Show) {
  model = read_layout(options.layout)
  bytes = read_bytes(file)
  source = verify_bank(file, model, bytes)
  io.with_stdout(print => listing.write(source, print)) catch e {
    fail failure(:lost_output, "{e}")
  }
}

fn read_bytes(file: cli.File) -> List<u8> {
  io.read(file.path()) catch e { fail failure(:bad_request, "{e.unquoted()}") }
}

fn read_layout(file: cli.File) -> Layout {
  text = io.read_text(file.path()) catch e { fail failure(:bad_request, "{e.unquoted()}") }
  layout_parser.parse(text) catch e {
    fail failure(:bad_request, "{file.text()}:{e.line_number}: {e.message}")
  }
}

fn verify_bank(file: cli.File, model: read Layout, bytes: [u8]) -> Bank {
  bank.verify(model, bytes) catch e { fail failure(:bad_bank, "{file.text()}: {e.message(model)}") }
}
