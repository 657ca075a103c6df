// tuner ACCOUNTS HISTORIES --rate PERCENT
//
// Reads the files and prints the report. No other module reaches the outside world.
import cli
import io
import system
import ./accounts { Account }
import ./history { History, Problem }
import ./model { Flows }
import ./money { Percent }
import ./report
import ./tuning { Tuning }

// Chooses the balance to leave in each account after the nightly sweep. ACCOUNTS is a JSON file of
// floors and fee schedules. HISTORIES is a folder with a file NAME.csv for each account, whose
// lines are DATE,CENTS.
data Options {
  accounts: cli.File,
  histories: cli.File,
  rate: Percent,  // what cash earns elsewhere, in percent a year
}

Options is cli.Cli {
  accounts as "ACCOUNTS", histories as "HISTORIES", rate as "--rate PERCENT"
}

const exit_incomplete: u8 = 1
const exit_bad_input: u8 = 2
const exit_output_lost: u8 = 3

// `is_complete` is false once a line or an account has been left out.
type Run { tunings: List<Tuning> = [], is_complete: Bool = true }

fn complain(message: Str) { Log.line("tuner: {system.unquoted_line(message)}") }

fn Run.leave_out(edit self, message: Str) {
  complain(message)
  @is_complete = false
}

fn Run.read_history(edit self, file: Path) -> History {
  // Each line that's skipped has a message of its own.
  claim Log.line.calls.size == History.add_line.calls.count(call => call.result is none)
  claim if History.add_line failed _ { not @is_complete }

  var read_so_far = History.new(), line_number = 0
  io.reader(file).each_line(line => {
    line_number += 1
    read_so_far.add_line(line) catch problem {
      @leave_out("{file}:{line_number}: skipped: {problem.message}")
    }
  })

  read_so_far
}

// An account with no usable history gets no target, since any figure would be a guess.
fn Run.tune(edit self, account: Account, histories: Path, rate: Percent) {
  file: Path = "{histories}/{account.name}.csv"
  days = @read_history(file) catch e {
    return @leave_out("no target for {account.name}: {e.unquoted()}")
  }

  flows = Flows.of(days.flows())
    else return @leave_out("no target for {account.name}: {file} has no valid flows")
  @tunings.push(tuning.tune(account, flows, rate))
}

fn main() -> u8 {
  options = cli.read<Options>("tuner") catch e { return cli.report(e) }
  listed = accounts.parse(io.read(options.accounts.path())) catch e {
    complain(match e {
      io.Error(unreadable) => unreadable.unquoted()
      accounts.Invalid(invalid) => "{options.accounts.text()}: {invalid.reason}"
    })

    return exit_bad_input
  }

  var run = Run {}
  for account in listed { run.tune(account, options.histories.path(), options.rate) }

  io.with_stdout(print => print(report.render(run.tunings))) catch e {
    complain("the report is incomplete: {e.unquoted()}")
    return exit_output_lost
  }

  if run.is_complete { 0 } else { exit_incomplete }
}
