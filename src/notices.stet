// What the user is told about an account that gets a row. A notice changes neither the row nor the
// exit code.
import time { Date }
import ./accounts { Account }
import ./gaps { max_quiet_run }
import ./history { Summary }

// With fewer days than this, an account may overdraw far more often than its limit.
const min_days_for_limit = 180

// Lines that are added up may be two payments, or two versions of one day. Only the user can tell.
pub type Notice =
  | uncounted(dates: Size)
  | added_up(dates: Size, earliest: Date)
  | short_history(days: Size)

// Returns an account's notices, in the order that they're given.
pub fn due(account: Account, summary: Summary) -> List<Notice> {
  claim result.count(notice => notice is :added_up(_, _))
    == if summary.shared_dates.is_empty() { 0 } else { 1 }

  // This says 180 on purpose, so that a slip in `min_days_for_limit` fails the proof.
  claim result.count(notice => notice is :short_history(_))
    == if account.max_overdrafts_per_year is not none and summary.flows.size < 180 { 1 } else { 0 }

  var notices = List<Notice>()
  if summary.uncounted_dates > 0 { notices.push(:uncounted(summary.uncounted_dates)) }
  if summary.shared_dates.min() is some(earliest) {
    notices.push(:added_up(summary.shared_dates.size, earliest))
  }

  if account.max_overdrafts_per_year is not none and summary.flows.size < min_days_for_limit {
    notices.push(:short_history(summary.flows.size))
  }

  notices
}

pub fn Notice.message(self) -> Text {
  match self {
    :uncounted(dates) =>
      "{dates} dates are uncounted, in runs of more than {max_quiet_run} missing dates"
    :added_up(dates, earliest) => {
      noun = if dates == 1 { "date" } else { "dates" }
      "lines were added up on {dates} {noun} (earliest {earliest})"
    }
    :short_history(days) =>
      "the history is too short to rely on the limit, with {days} of {min_days_for_limit} days"
  }
}
