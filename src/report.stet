// The table that's printed.
import unicode { Align }
import ./money { dollars_text }
import ./tuning { Tuning }

const headings: List<Text> = [
  "account", "days", "floor $", "target $", "fees $/day", "idle $/day", "cost $/day",
  "at floor $/day", "overdrafts/yr",
]

const limit_headings: List<Text> = ["limit", "unlimited $", "limit $/yr"]

fn row(tuning: Tuning) -> List<Text> {
  [
    tuning.name,
    tuning.days.with_commas(),
    dollars_text(tuning.floor.balance),
    dollars_text(tuning.target.balance),
    tuning.target.fees.text().with_commas(),
    tuning.target.idle.text().with_commas(),
    tuning.target.total().text().with_commas(),
    tuning.floor.total().text().with_commas(),
    tuning.target.overdrafts.text(),
  ]
}

fn limit_cells(tuning: Tuning) -> List<Text> {
  limit = tuning.limit else return ["-", "-", "-"]
  [
    limit.most.text(),
    dollars_text(limit.unlimited.balance),
    dollars_text(limit.yearly_cost(tuning.target)),
  ]
}

fn limits_summary(tunings: [Tuning]) -> Text {
  var held: i128 = 0, yearly_cost: i128 = 0
  for tuning in tunings {
    limit = tuning.limit else continue
    held += tuning.target.balance - limit.unlimited.balance
    yearly_cost += limit.yearly_cost(tuning.target)
  }

  "Limits hold ${dollars_text(held)} more, and cost ${dollars_text(yearly_cost)} a year."
}

// `shows_limits` can't be told from the rows, since an account with a limit may not have one.
pub fn render(tunings: [Tuning], shows_limits: Bool) -> Text {
  var rows: List<List<Text>> = [if shows_limits { headings + limit_headings } else { headings }]
  for tuning in tunings {
    rows.push(if shows_limits { row(tuning) + limit_cells(tuning) } else { row(tuning) })
  }

  alignments =
    List.filled_by(rows[0].size, column => if column == 0 { Align.left } else { Align.right })
  lines = unicode.format_table(rows, alignments)
  if shows_limits { "{lines}\n{limits_summary(tunings)}\n" } else { lines }
}
