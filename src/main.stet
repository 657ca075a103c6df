// tuner ACCOUNTS HISTORIES --rate PERCENT [--max-overdrafts N] [--step-cents N]
//
// Reads the files and prints the report. No other module reaches the outside world.
import cli
import io
import system
import ./accounts { Account }
import ./history { History, Summary }
import ./history_format
import ./money { Overdrafts, Percent, Step }
import ./notices { Notice }
import ./report
import ./tuning { Tuning }

// Chooses the balance to leave in each account after the nightly sweep. ACCOUNTS is a JSON file of
// floors and fee schedules. HISTORIES is a folder with a file NAME.csv for each account, whose
// lines are DATE,CENTS.
data Options {
  accounts: cli.File,
  histories: cli.File,
  rate: Percent,                // what cash earns elsewhere, in percent a year
  max_overdrafts: Overdrafts?,  // the most overdrafts a year, for each account with no limit
  step_cents: Step = 1,         // round each target to a multiple of N cents
}

Options is cli.Cli {
  accounts as "ACCOUNTS",
  histories as "HISTORIES",
  rate as "--rate PERCENT",
  max_overdrafts as "--max-overdrafts N",
  step_cents as "--step-cents N"
}

const exit_incomplete: u8 = 1
const exit_bad_input: u8 = 2
const exit_output_lost: u8 = 3

// `is_complete` is false once a line or an account has been left out.
type Run { tunings: List<Tuning> = [], is_complete: Bool = true }

fn complain(message: Str) { Log.line("tuner: {system.unquoted_line(message)}") }

fn Run.leave_out(edit self, message: Str) {
  complain(message)
  @is_complete = false
}

// Reads a whole file, and fails if it's seen to change. A rewrite needn't show in the file's size
// or time, so it's read twice. A pipe can only be read once, and can't be rewritten.
fn read_unchanged(path: Path) -> List<u8> {
  file = io.open(path)
  contents = file.read_all()
  if file.stat().kind is :file and file.read_all() != contents { fail file.error(:changed) }

  contents
}

fn Run.read_history(edit self, file: Path) -> History {
  // Each line that's skipped has a message of its own.
  claim Log.line.calls.size == History.add_line.calls.count(call => call.result is none)
  claim if History.add_line failed _ { not @is_complete }

  contents = read_unchanged(file)
  var read_so_far = History.new()
  for index, line in history_format.split_lines(contents) {
    read_so_far.add_line(line) catch problem {
      @leave_out("{file}:{index + 1}: skipped: {problem.message}")
    }
  }

  read_so_far
}

fn history_file(histories: Path, account: Account) -> Path { "{histories}/{account.name}.csv" }

// Leaves the account out if it has no usable history, since any target would be a guess.
fn Run.read_summary(edit self, account: Account, histories: Path) -> Summary? {
  // The summary is of the account's own history, and only if that was read to the end.
  claim before Run.read_history(_, file) { file == history_file(histories, account) }
  claim if result is some(summary) {
    last Run.read_history returned whole and whole.summary() == summary
  } else {
    not @is_complete and Log.line called
  }

  // A run that skips a line isn't complete, and one that isn't complete stays so.
  claim if @is_complete { old @is_complete and History.add_line never failed }

  file = history_file(histories, account)
  whole = @read_history(file) catch e {
    @leave_out("no target for {account.name}: {e.unquoted()}")
    return none
  }

  summary = whole.summary()
  if summary is none {
    @leave_out("no target for {account.name}: {file} has no valid flows")
  }

  summary
}

fn give_notice(account: Account, notice: Notice) {
  claim Log.line.calls.size == 1

  complain("{account.name}: {notice.message()}")
}

fn give_notices(account: Account, summary: Summary) {
  // Each notice that's due is given, and nothing else is.
  spec due = notices.due(account, summary)
  claim give_notice.calls.size == due.size
  claim every notice in due { give_notice(account, notice) called }

  for notice in notices.due(account, summary) { give_notice(account, notice) }
}

// Whether the row keeps to the account's floor, and to its own limit or else the default one.
spec fn is_row_for(row: Tuning, account: Account, default_limit: Overdrafts?) -> Bool {
  row.name == account.name
    and row.floor.balance >= account.floor_cents
    and row.target.balance >= account.floor_cents
    and match (account.max_overdrafts_per_year else default_limit) {
      some(most) => row.limit?.most == most and row.target.overdrafts <= most
      none => row.limit is none and row.floor.balance == account.floor_cents
    }
}

spec fn has_row_for_each(rows: [Tuning], listed: [Account], default_limit: Overdrafts?) -> Bool {
  rows.size == listed.size
    and every i in 0..rows.size { is_row_for(rows[i], listed[i], default_limit) }
}

fn Run.tune(edit self, account: Account, histories: Path, rate: Percent, step: Step) {
  // The account's row and its notices both come from its own floor, fees and history.
  claim before tuning.tune(tuned, flows, given_rate, given_step) {
    tuned == account
      and given_rate == rate
      and given_step == step
      and last Run.read_summary(_, account, histories) returned some(summary)
      and flows == summary.flows
      and give_notices(account, summary) called
  }

  // It either gets the row that it was tuned to, or is left out with a message and no notices.
  claim if tuning.tune called {
    last tuning.tune returned row
      and @tunings == old @tunings + [row]
      and is_row_for(row, account, none)
      and give_notices.calls.size == 1
  } else {
    @tunings == old @tunings and not @is_complete and Log.line called and give_notices never called
  }

  // This passes on what `Run.read_summary` claims, since main's proof is slow without it.
  claim if @is_complete { old @is_complete and History.add_line never failed }

  summary = @read_summary(account, histories) else return
  give_notices(account, summary)
  tuned = tuning.tune(account, summary.flows, rate, step)
  prove is_row_for(tuned, account, none)  // This follows from what `tuning.tune` claims.
  @tunings.push(tuned)
}

fn main() -> u8 {
  // No file is read in a way that could mix two versions of it unnoticed.
  claim never uses files except [read_unchanged]

  // Every row keeps to the floor that the accounts file gives for its name, and to the limit that
  // the file gives, or else the command line.
  claim before report.render(rows, _) {
    last cli.read<Options>(_, _, _, _, _) returned given
      and last accounts.parse returned parsed
      and every row in rows {
        any account in parsed { is_row_for(row, account, given.max_overdrafts) }
      }
  }

  claim before tuning.tune(_, _, rate, step) {
    last cli.read<Options>(_, _, _, _, _) returned given
      and rate == given.rate
      and step == given.step_cents
  }

  // A refused accounts file gives no report at all.
  claim if accounts.parse failed _ { result == exit_bad_input and report.render never called }

  // If it exits with 0, no line was skipped, and the report has every account, in order.
  claim if result == 0 { History.add_line never failed }
  claim if result == 0 {
    after cli.read<Options>(_, _, _, _, _) returned given {
      last accounts.parse returned parsed
        and last report.render(rows, _) returned _
        and has_row_for_each(rows, parsed, given.max_overdrafts)
    }
  }

  options = cli.read<Options>("tuner") catch e { return cli.report(e) }
  listed = accounts.parse(read_unchanged(options.accounts.path())) catch e {
    complain(match e {
      io.Error(unreadable) => unreadable.unquoted()
      accounts.Invalid(invalid) => "{options.accounts.text()}: {invalid.reason}"
    })

    return exit_bad_input
  }

  var run = Run {}
  for at, account in listed {
    invariant if run.is_complete {
      has_row_for_each(run.tunings, listed[..at], options.max_overdrafts)
    }

    limited = account.with_default_limit(options.max_overdrafts)
    run.tune(limited, options.histories.path(), options.rate, options.step_cents)
  }

  has_limits = options.max_overdrafts is not none
    or listed.any(account => account.max_overdrafts_per_year is not none)
  io.with_stdout(print => print(report.render(run.tunings, has_limits))) catch e {
    complain("the report is incomplete: {e.unquoted()}")
    return exit_output_lost
  }

  if run.is_complete { 0 } else { exit_incomplete }
}
