// The table that's printed.
import unicode { Align }
import ./money { dollars_text }
import ./tuning { Tuning }

const headings: List<Text> = [
  "account", "days", "floor $", "target $", "fees $/day", "idle $/day", "cost $/day",
  "at floor $/day", "overdrafts/yr",
]

fn row(tuning: Tuning) -> List<Text> {
  [
    tuning.name,
    tuning.days.with_commas(),
    dollars_text(tuning.floor.balance),
    dollars_text(tuning.target.balance),
    tuning.target.fees.text().with_commas(),
    tuning.target.idle.text().with_commas(),
    tuning.target.total().text().with_commas(),
    tuning.floor.total().text().with_commas(),
    tuning.target.overdrafts.text(),
  ]
}

pub fn render(tunings: [Tuning]) -> Text {
  var rows: List<List<Text>> = [headings]
  for tuning in tunings { rows.push(row(tuning)) }
  alignments =
    List.filled_by(headings.size, column => if column == 0 { Align.left } else { Align.right })
  unicode.format_table(rows, alignments)
}
