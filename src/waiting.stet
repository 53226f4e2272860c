// The links that are waiting to start, listed so that a suspension can find them without looking at
// every trade.
import time { Date }
import ./agenda { Agenda }
import ./units { Name }

// For each department, the first days of its links that didn't start at once, with their trades. A
// trade that's reassigned stays on its old department's list too.
pub type Waiting { lists: Map<Name, Agenda> = Map() }

pub spec fn Waiting.has(self, department: Str, day: Date, forecast: Str) -> Bool {
  @lists.get(department) is some(list) and list.has(day, forecast)
}

pub fn Waiting.new() -> Waiting { Waiting {} }

// Lists a trade's link, unless it has already started.
pub fn Waiting.add(edit self, department: Name, starts: Date, forecast: Name, today: Date) {
  claim every name: Text {
    every day: Date {
      every id: Text {
        is_added = starts > today and name == department and day == starts and id == forecast
        @has(name, day, id) == ((old self).has(name, day, id) or is_added)
      }
    }
  }

  if starts > today {
    @lists.get_or_insert(department, Agenda.new()).add(starts, forecast)
  }
}

// Takes a department's days off its list, up to and including `last_day`, and returns their trades.
pub fn Waiting.take_through(edit self, department: Name, last_day: Date) -> Set<Name> {
  claim every name: Text {
    every day: Date {
      every id: Text {
        is_taken = name == department and day <= last_day
        @has(name, day, id) == ((old self).has(name, day, id) and not is_taken)
      }
    }
  }

  claim every id: Text {
    result.has(id) == any day: Date { day <= last_day and (old self).has(department, day, id) }
  }

  edit list = @lists.get(department) else return Set()
  list.take_all(last_day)
}
