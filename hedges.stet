// Follows the links between currency contracts and expected trades, and decides which still qualify
// as hedges. This is what other projects import. Each name is described where it's defined, in
// src/.
pub module

import json
import time { Date }
import ./src/departments
import ./src/events
import ./src/forecasts
import ./src/hedges as books
import ./src/history
import ./src/journal
import ./src/ledger
import ./src/links
import ./src/mistakes
import ./src/policy as policies
import ./src/proposals
import ./src/standing
import ./src/units

// A book takes a history, one event at a time, and applies a policy.
pub type Book = books.Book
pub type Mistake = mistakes.Mistake
pub type Policy = policies.Policy
pub type ReleaseOrder = policies.ReleaseOrder

// What can be recorded in it.
pub type Event = events.Event
pub type NewForecast = events.NewForecast
pub type NewContract = events.NewContract
pub type NewLink = events.NewLink
pub type Delay = events.Delay
pub type Roll = events.Roll
pub type Reassign = events.Reassign
pub type Resize = events.Resize
pub type Cancel = events.Cancel
pub type Invoice = events.Invoice
pub type CloseOut = events.CloseOut

// What is covered, what is exposed and what needs attention.
pub type Standing = standing.Standing
pub type Total = standing.Total
pub type Trade = standing.Trade
pub type LiveLink = standing.LiveLink
pub type Attention = standing.Attention
pub type Concern = standing.Concern
pub type Suspension = standing.Suspension

// A book's journal.
pub type Entry = journal.Entry
pub type Decision = journal.Decision
pub type Rejection = proposals.Rejection
pub type Movement = links.Movement
pub type Transfer = links.Transfer
pub type Cause = links.Cause
pub type Failure = forecasts.Failure

// A book's ledger and departments, which a caller can read but not change.
pub type Ledger = ledger.Ledger
pub type Contract = ledger.Contract
pub type Forecast = forecasts.Forecast
pub type Change = forecasts.Change
pub type Link = links.Link
pub type Terms = links.Terms
pub type Spent = links.Spent
pub type Department = departments.Department

// Names and quantities.
pub type Name = units.Name
pub type Currency = units.Currency
pub type Amount = units.Amount
pub type Units = units.Units
pub type Days = units.Days
pub type Period = units.Period
pub type Percent = policies.Percent
pub type FailureCount = policies.FailureCount
pub type RollCount = policies.RollCount

pub type BadLine = history.BadLine

// Reads a policy from JSON.
pub fn read_policy(source: Str) -> Policy fails json.Error { history.read_policy(source) }

// Reads a history, with one JSON event on each line, and returns the book at the end of `as_of`.
pub fn replay(policy: Policy, source: Str, as_of: Date) -> Book fails BadLine {
  history.replay(policy, source, as_of)
}
