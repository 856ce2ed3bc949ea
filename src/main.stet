// The command line, and the order in which each command reads and writes.

import cli
import io
import system
import ./bank { BadBank }
import ./bank_file { BankFile, Unreadable }
import ./layout { Layout }
import ./layout_parser
import ./listing
import ./migrator
import ./plan { Conflict, Plan }
import ./report

// Moves banks of synthesizer presets from one model to another.
type Command =
  | migrate(bank: cli.File, Migrate)  // convert a bank, and report what changes
  | show(bank: cli.File, Show)        // print the values of every preset

data Migrate {
  from: cli.File,  // the layout of the bank's model
  to: cli.File,    // the layout of the target model
  out: cli.File?,  // where to save the new bank. Without it, only the report is made
  quiet: Bool,     // print only the totals
}

data Show {
  layout: cli.File,  // the layout of the bank's model
}

Command is cli.Cli
Migrate is cli.Cli { out as "-o --out", quiet as "-q --quiet" }

table Trouble | exit_code: u8 {
  bad_bank    | 1
  bad_request | 2
  lost_output | 3
}

data Failure { trouble: Trouble, message: Text }

fn failure(trouble: Trouble, message: Str) -> Failure { Failure { trouble, message } }

fn main() -> u8 {
  command = cli.read<Command>("patchmig") catch e { return cli.report(e) }
  run(command) catch e {
    return io.report(e.trouble.exit_code, "patchmig: {system.unquoted_line(e.message)}")
  }

  0
}

fn run(command: Command) {
  match command {
    :migrate(file, options) => migrate(file, options)
    :show(file, options) => show(file, options)
  }
}

fn migrate(file: cli.File, options: Migrate) {
  plan = Plan(read_layout(options.from), read_layout(options.to)) catch Conflict(conflict) {
    fail failure(:bad_request, conflict.message())
  }

  with_bank(file, plan.source, source => {
    changed = write_results(plan, source, file, options)
    io.with_stdout(print => print(report.summary(plan, source.count, changed)))
  })
}

// Returns how many presets changed. The report gets a pass of its own, after the save, so that a
// reader who leaves early, as `head` does, can't cost the user their new bank.
fn write_results(plan: Plan, source: BankFile, file: cli.File, options: Migrate) -> Size {
  proved require identical(source.layout, plan.source)

  claim before migrator.save(_, _, out) {
    io.is_same_file(out, file.path()) returned false
      and io.is_same_file(out, options.from.path()) returned false
      and io.is_same_file(out, options.to.path()) returned false
  }

  // Nothing is reported until some pass has checked the whole bank.
  claim before migrator.print_report { BankFile.verify returned _ or migrator.save returned _ }
  claim if succeeds {
    BankFile.verify returned _ or migrator.save returned _ or migrator.count_changes returned _
  }

  if options.out is none and not options.quiet {
    source.verify()
    return migrator.print_report(plan, source)
  }

  changed = {
    if options.out is some(out) {
      protect_inputs(out, [file, options.from, options.to])
      migrator.save(plan, source, out.path(), counts_changes: options.quiet)
    } else {
      migrator.count_changes(plan, source)
    }
  } catch e {
    // That pass stops at whatever trouble a core meets first. The bank's own is the one to tell.
    source.verify()
    fail e
  }

  if options.quiet { changed } else { migrator.print_report(plan, source) }
}

// A migration can lose values, so it mustn't replace what it was made from.
fn protect_inputs(out: cli.File, inputs: [cli.File]) {
  claim if succeeds {
    every input in inputs { io.is_same_file(out.path(), input.path()) returned false }
  }

  for input in inputs {
    is_input = io.is_same_file(out.path(), input.path()) catch e {
      fail failure(:bad_request, "{e.unquoted()}")
    }

    if is_input {
      fail failure(:bad_request, "--out would overwrite {input.text()}")
    }
  }
}

fn show(file: cli.File, options: Show) {
  claim before listing.print { BankFile.verify returned _ }

  with_bank(file, read_layout(options.layout), source => {
    source.verify()
    listing.print(source)
  })
}

fn read_layout(file: cli.File) -> Layout {
  text = io.read_text(file.path()) catch e { fail failure(:bad_request, "{e.unquoted()}") }
  layout_parser.parse(text) catch e {
    fail failure(:bad_request, "{file.text()}:{e.line_number}: {e.message}")
  }
}

// Opens a bank for `work`, and words what goes wrong with it or with the output.
fn with_bank(
  file: cli.File,
  model: read Layout,
  work: fn(BankFile) fails BadBank | Unreadable | io.Error | Failure,
) {
  work(bank_file.open(file.path(), model)) catch e {
    fail match e {
      BadBank(problem) => failure(:bad_bank, "{file.text()}: {problem.message(model)}")
      Unreadable { error } => failure(:bad_request, "{error.unquoted()}")
      io.Error(error) => failure(:lost_output, "{error.unquoted()}")
      Failure(worded) => worded
    }
  }
}
