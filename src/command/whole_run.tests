// All of the rules together: the notices' order, repeated options, and a plain model of a run.
import json
import server/scenarios { CommandResult }
import ../accounts { Account, Schedule, Tier }
import ../main {
  BadLine, Listing, account, added_up_notice, no_valid_flows, rent_days, repeats, run_at, skipped,
  too_short_notice, uncounted_notice, with_accounts,
}
import ../model { Flows }
import ../money { Overdrafts, Percent, Step }
import ../report
import ../tuning { Tuning }

test "the notices come in order: uncounted dates, added-up lines, a short history" with scenarios {
  lines = "2026-03-02,0\n2026-03-03,-1000000\n2026-03-03,-1845000\n2026-03-20,-5000\n"
  stdout = """
    account  days    floor $   target $  fees $/day  idle $/day  cost $/day  at floor $/day  overdrafts/yr  limit  unlimited $  limit $/yr
    ops         3  35,270.06  35,270.06      0.0964      4.3484      4.4448          4.4448           1.00   1.00    34,919.44        2.08

    Limits hold $350.62 more, and cost $2.08 a year.

    """
  stderr = uncounted_notice("ops", 16)
    + added_up_notice("ops", 1, "2026-03-03")
    + too_short_notice("ops", 3)
  with_accounts([account("ops", lines)], () => {
    expect run_at(4.5, "--max-overdrafts 1") == CommandResult { stdout, stderr }
  })
}

test "an option that's given twice has its last value" with scenarios {
  options = "--step-cents 500 --max-overdrafts 7 --rate 0 --step-cents=10000 --max-overdrafts=1.500"
  stdout = """
    account  days    floor $   target $  fees $/day  idle $/day  cost $/day  at floor $/day  overdrafts/yr  limit  unlimited $  limit $/yr
    tax         5  50,000.01  50,100.00      0.0000      0.0000      0.0000          0.0000           0.00   1.50    50,100.00        0.00

    Limits hold $0.00 more, and cost $0.00 a year.

    """
  with_accounts([account("tax", rent_days, floor_cents: 5_000_001)], () => {
    expect run_at(9.0, options) == CommandResult { stdout, stderr: too_short_notice("tax", 5) }
  })
}

// There are only a few dates, so that lines often share one. They leave short and long runs.
table Day   | number: Int {
  first     | 1
  second    | 2
  fourth    | 4
  ninth     | 9
  fifteenth | 15
}

type Line = entry(Day, i32) | bad(BadLine) | blank | header
type Lines = List<Line> where it.size <= 12

data Sample {
  floor_cents: u16,
  fee_cents: u16,
  deep_fee_cents: u16,
  interest_percent: u8,
  limit: Overdrafts?,
  lines: Lines,
  overlap: u8,  // how many of the last lines are written again
}

type Samples = List<Sample> where it.size <= 4

fn schedule_json(overdraft: Schedule) -> Text {
  tiers = overdraft.tiers.map(
    tier => "\{\"over_cents\":{tier.over_cents},\"fee_cents\":{tier.fee_cents}}"
  )
  "\{\"tiers\":[{tiers.join(",")}],\"interest_percent\":{overdraft.interest_percent}}"
}

fn history_file_of(lines: [Line]) -> List<u8> {
  var contents = List<u8>()
  for line in lines {
    match line {
      :entry(day, cents) => contents.extend("2026-03-{day.number.zero_pad(2)},{cents}")
      :bad(bad) => contents.extend(bad.bytes)
      :blank => {}
      :header => contents.extend("date,cents")
    }

    contents.push('\n')
  }

  contents
}

// Returns the days' net flows, the messages that are due for the lines, and how many dates are
// uncounted.
fn plain_history(name: Str, lines: [Line]) -> (List<money.Flow>, Text, Int) {
  var totals: [Int?; 16] = [none; 16], messages = ""
  for index, line in lines {
    match line {
      :entry(day, cents) => if lines[..index].has(line) {
        messages += skipped(name, index + 1, repeats)
      } else {
        totals[day.number] = (totals[day.number] else 0) + Int(cents)
      }
      :bad(bad) => messages += skipped(name, index + 1, bad.reason)
      :blank | :header => {}
    }
  }

  var flows = List<money.Flow>(), uncounted = 0
  for day, total in totals {
    if total is some(cents) {
      flows.push(cents)
      continue
    }

    before = totals[..day].find_last_where(other => other is not none) else continue
    ahead = totals[day..].find_where(other => other is not none) else continue
    if totals[before + 1..day + ahead].size <= 4 { flows.push(0) } else { uncounted += 1 }
  }

  (flows.sorted(), messages, uncounted)
}

// Returns the days that have several counted lines, in order. No day's total is near the limit, so
// that means several different amounts.
fn days_added_up(lines: [Line]) -> List<Day> {
  Day.all.filter(day => Set.of(lines.filter(line => line is :entry(on, _) and on == day)).size > 1)
}

test "each row is what its account would get alone, in the order listed" (
  samples: Samples,
  rate: u8,
  default_limit: Overdrafts?,
  step: Step?,
) with scenarios {
  var listed = List<Listing>(), rows = List<Tuning>(), stderr = "", exit_code: u8 = 0
  for index, sample in samples {
    name: accounts.Name = ["tax", "ops", "tax 2", "Zürich"][index]
    tiers: accounts.Tiers = [
      Tier { fee_cents: sample.fee_cents },
      Tier { over_cents: 50, fee_cents: sample.deep_fee_cents },
    ]
    overdraft = Schedule { tiers, interest_percent: Percent(sample.interest_percent) }
    lines = sample.lines + sample.lines.last_items(Int(sample.overlap) % 4)
    listed.push(
      account(
        name,
        history_file_of(lines),
        floor_cents: Int(sample.floor_cents),
        limit: json.encode(sample.limit),
        overdraft: schedule_json(overdraft),
      )
    )

    (days, messages, uncounted) = plain_history(name, lines)
    stderr += messages
    if uncounted > 0 { stderr += uncounted_notice(name, uncounted) }
    if not messages.is_empty() or days.is_empty() { exit_code = 1 }
    flows = Flows.of(days) else {
      stderr += no_valid_flows(name)
      continue
    }

    limit = sample.limit else default_limit
    limited = Account {
      name,
      floor_cents: sample.floor_cents,
      max_overdrafts_per_year: limit,
      overdraft,
    }

    rows.push(tuning.tune(limited, flows, Percent(rate), step else 1))
    shared_days = days_added_up(lines)
    if shared_days.first() is some(earliest) {
      stderr += added_up_notice(name, shared_days.size, "2026-03-{earliest.number.zero_pad(2)}")
    }

    if limit is not none { stderr += too_short_notice(name, flows.size) }
  }

  var options = List<Text>()
  if default_limit is some(limit) { options.push("--max-overdrafts {limit}") }
  if step is some(cents) { options.push("--step-cents {cents}") }
  has_limits = default_limit is not none or samples.any(sample => sample.limit is not none)
  with_accounts(listed, () => {
    expect run_at(F64(rate), options.join(" "))
      == CommandResult { exit_code, stdout: report.render(rows, has_limits), stderr }
  })
}
