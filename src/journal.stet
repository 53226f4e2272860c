// The record of what the library decided, and when.
import time { Date }
import ./forecasts { Failure }
import ./links { Movement, Transfer }
import ./proposals { Rejection }
import ./units { Amount, Name, Units }

pub data Entry { on: Date, decision: Decision }

pub type Decision =
  | linked(link: Name, amount: Amount, asked: Amount)
  | rejected(link: Name, reason: Rejection)
  | moved(Movement)
  | rolled(Transfer)
  | nothing_rolled(roll: Name)
  | passed_over(roll: Name, link: Name)  // The roll names the link, which holds nothing.
  | reassigned(forecast: Name, from: Name, to: Name)
  | closed_out(contract: Name, amount: Units)
  | failed(forecast: Name, why: Failure)
  | suspended(department: Name)

// How many rolls moved nothing or passed over a link. Several may share an id, so they're told
// apart by their lines: each has its moves or its `nothing_rolled`, and then what it passed over.
pub fn count_short_rolls(journal: [Entry]) -> Int {
  var count = 0, follows_move = false
  for entry in journal {
    decision = entry.decision
    if decision is :nothing_rolled(_) or (follows_move and decision is :passed_over(_, _)) {
      count += 1
    }

    follows_move = decision is :rolled(_)
  }

  count
}
