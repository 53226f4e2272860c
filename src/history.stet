// Reads a policy and a history from JSON. Unknown fields are refused, since a misspelled "starts"
// or "final" would otherwise change the answer unnoticed.
import format
import json { Json }
import time { Date }
import ./events { Event }
import ./hedges { Book }
import ./policy { Policy }

data Line is Json { on: Date, event: format.Flat<Event> }

pub data BadLine { number: Int, reason: Text }

BadLine is Shown {
  fn text(self) -> Text { "line {@number}: {@reason}" }
}

// How many events a history has up to some day, and the date of the last of those.
pub data Tally { count: Int = 0, last: Date? = none }

pub fn read_policy(source: Str) -> Policy { json.decode_strict<Policy>(source) }

// Returns the book as it stood at the end of `as_of`. The history has one event on each line. Later
// events are still checked, so one that's filed out of order can't be missed.
pub fn replay(policy: Policy, history: Str, as_of: Date) -> Book fails BadLine {
  claim if succeeds {
    result.is_sound() and result.policy == policy and result.today == as_of
  }

  (book, _) = replay_and_count(policy, history, as_of)
  book
}

// The same, with a tally of the events through `as_of`.
pub fn replay_and_count(policy: Policy, history: Str, as_of: Date) -> (Book, Tally) fails BadLine {
  claim if succeeds {
    result.0.is_sound() and result.0.policy == policy and result.0.today == as_of
  }

  var book = Book.new(policy), snapshot: Book? = none, tally = Tally {}
  for index, text in history.lines() {
    invariant if snapshot is some(kept) {
      kept.is_sound() and kept.policy == policy and kept.today == as_of
    }

    if text.is_blank() { continue }

    line = read_line(text) catch e {
      fail BadLine { number: index + 1, reason: e.public_message() }
    }

    if line.on > as_of and snapshot is none { snapshot = brought_to(book, as_of) }
    if line.on <= as_of { tally = Tally { count: tally.count + 1, last: line.on } }
    book.record(line.on, line.event.value) catch e {
      fail BadLine { number: index + 1, reason: "{e}" }
    }
  }

  (snapshot else brought_to(book, as_of), tally)
}

// Decoding the text directly would put "line 1" in some messages, whichever line this is. A
// repeated field is left for the decoder to refuse, since the parser doesn't say which one it is.
fn read_line(text: Str) -> Line {
  options = json.Options { allow_duplicates: true, keep_deeper_raw: true }
  json.parse_with(text, options).root().decode_strict<Line>()
}

fn brought_to(take book: Book, date: Date) -> Book {
  book.advance_to(date) catch _ { panic("no later event has been recorded yet") }
  book
}
