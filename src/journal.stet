// The record of what the library decided, and when.
import time { Date }
import ./forecasts { Failure }
import ./links { Movement, Transfer }
import ./proposals { Rejection }
import ./units { Amount, Name, Units }

pub data Entry { on: Date, decision: Decision }

pub type Decision =
  | linked(link: Name, amount: Amount, asked: Amount)
  | rejected(link: Name, reason: Rejection)
  | moved(Movement)
  | rolled(Transfer)
  | nothing_rolled(roll: Name)
  | passed_over(roll: Name, link: Name)  // The roll names the link, which holds nothing.
  | reassigned(forecast: Name, from: Name, to: Name)
  | closed_out(contract: Name, amount: Units)
  | failed(forecast: Name, why: Failure)
  | suspended(department: Name)
