// The command line, and all of the program's reading and writing.

import cli
import io
import system
import ./bank { Bank }
import ./layout { Layout }
import ./layout_parser
import ./listing
import ./migrator { Wanted }
import ./plan { Conflict, Plan }
import ./report

// Moves banks of synthesizer presets from one model to another.
type Command =
  | migrate(bank: cli.File, Migrate)  // convert a bank, and report what changes
  | show(bank: cli.File, Show)        // print the values of every preset

data Migrate {
  from: cli.File,  // the layout of the bank's model
  to: cli.File,    // the layout of the target model
  out: cli.File?,  // where to save the new bank. Without it, only the report is made
  quiet: Bool,     // print only the totals
}

data Show {
  layout: cli.File,  // the layout of the bank's model
}

Command is cli.Cli
Migrate is cli.Cli { out as "-o --out", quiet as "-q --quiet" }

table Trouble | exit_code: u8 {
  bad_bank    | 1
  bad_request | 2
  lost_output | 3
}

data Failure { trouble: Trouble, message: Text }

fn failure(trouble: Trouble, message: Str) -> Failure { Failure { trouble, message } }

fn main() -> u8 {
  command = cli.read<Command>("patchmig") catch e { return cli.report(e) }
  run(command) catch e {
    return io.report(e.trouble.exit_code, "patchmig: {system.unquoted_line(e.message)}")
  }

  0
}

fn run(command: Command) {
  match command {
    :migrate(file, options) => migrate(file, options)
    :show(file, options) => show(file, options)
  }
}

fn migrate(file: cli.File, options: Migrate) {
  plan = Plan(read_layout(options.from), read_layout(options.to)) catch Conflict(conflict) {
    fail failure(:bad_request, conflict.message())
  }

  bytes = read_bytes(file)
  source = verify_bank(file, plan.source, bytes)
  if options.out is some(out) { protect_inputs(out, [file, options.from, options.to]) }
  write_results(plan, source, options) catch e { fail failure(:lost_output, "{e.unquoted()}") }
}

// The report gets a pass of its own, after the save, so that a reader who leaves early, as `head`
// does, can't cost the user their new bank.
fn write_results(plan: Plan, source: Bank, options: Migrate) {
  proved require identical(source.layout, plan.source)

  var changed: Size = 0
  if options.out is some(out) {
    wanted = Wanted { dumps: true, report: false }
    io.save_with(out.path(), save => {
      changed = migrator.migrate(plan, source, wanted, piece => save(piece.dumps))
    })
  }

  io.with_stdout(print => {
    if options.out is none or not options.quiet {
      wanted = Wanted { dumps: false, report: not options.quiet }
      changed = migrator.migrate(plan, source, wanted, piece => print(piece.report))
    }

    print(report.summary(plan, source.count, changed))
  })
}

// A migration can lose values, so it mustn't replace what it was made from.
fn protect_inputs(out: cli.File, inputs: [cli.File]) {
  for input in inputs {
    is_input = io.is_same_file(out.path(), input.path()) catch e {
      fail failure(:bad_request, "{e.unquoted()}")
    }

    if is_input {
      fail failure(:bad_request, "--out would overwrite {input.text()}")
    }
  }
}

fn show(file: cli.File, options: Show) {
  model = read_layout(options.layout)
  bytes = read_bytes(file)
  source = verify_bank(file, model, bytes)
  io.with_stdout(print => listing.write(source, print)) catch e {
    fail failure(:lost_output, "{e.unquoted()}")
  }
}

fn read_bytes(file: cli.File) -> List<u8> {
  io.read(file.path()) catch e { fail failure(:bad_request, "{e.unquoted()}") }
}

fn read_layout(file: cli.File) -> Layout {
  text = io.read_text(file.path()) catch e { fail failure(:bad_request, "{e.unquoted()}") }
  layout_parser.parse(text) catch e {
    fail failure(:bad_request, "{file.text()}:{e.line_number}: {e.message}")
  }
}

fn verify_bank(file: cli.File, model: read Layout, bytes: [u8]) -> Bank {
  bank.verify(model, bytes) catch e { fail failure(:bad_bank, "{file.text()}: {e.message(model)}") }
}
