// The forecasts to look at again on later days, because time alone may change them then.
import sorted { SortedMap }
import time { Date }
import ./units { Name }

pub type Agenda { days: SortedMap<Date, Set<Name>> }
  claim @days.is_valid()

// The forecasts that are to be looked at on one day.
pub data Review { day: Date, forecasts: Set<Name> }

pub spec fn Agenda.has_day(self, day: Date) -> Bool { @days.get(day) is not none }

pub spec fn Agenda.has(self, day: Date, forecast: Str) -> Bool {
  @days.get(day) is some(forecasts) and forecasts.has(forecast)
}

// Nothing is planned for `date` or earlier.
pub spec fn Agenda.is_after(self, date: Date) -> Bool {
  every day: Date {
    if @has_day(day) { day > date }
  }
}

pub spec fn Agenda.includes(self, other: Agenda) -> Bool {
  every day: Date {
    every id: Text {
      if other.has(day, id) { @has(day, id) }
    }
  }
}

pub fn Agenda.new() -> Agenda {
  claim every day: Date { not result.has_day(day) }

  Agenda { days: SortedMap.new() }
}

pub fn Agenda.add(edit self, date: Date, forecast: Name) {
  claim every day: Date { @has_day(day) == ((old self).has_day(day) or day == date) }
  claim every day: Date {
    every id: Text {
      @has(day, id) == ((old self).has(day, id) or (day == date and id == forecast))
    }
  }

  @days.get_or_insert(date, Set()).add(forecast)
}

// Removes the earliest review, unless that's after `until`.
pub fn Agenda.take_next(edit self, until: Date) -> Review? {
  claim if result is some(next) {
    next.day <= until and (old self).has_day(next.day) and @is_after(next.day) and every day: Date {
      every id: Text {
        (old self).has(day, id)
          == if day == next.day { next.forecasts.has(id) } else { @has(day, id) }
      }
    }
  } else {
    identical(self, old self) and @is_after(until)
  }

  if (try @days.first()).key > until { return none }
  first = @days.pop_first() else panic("the agenda has a first day")
  Review { day: first.key, forecasts: first.value }
}

// Removes every review up to and including `until`, and returns their forecasts.
pub fn Agenda.take_all(edit self, until: Date) -> Set<Name> {
  claim every day: Date {
    every id: Text { @has(day, id) == ((old self).has(day, id) and day > until) }
  }

  claim every id: Text {
    result.has(id) == any day: Date { day <= until and (old self).has(day, id) }
  }

  var found = Set<Name>()
  while @take_next(until) is some(next) {
    invariant (old self).includes(self)
    invariant every day: Date {
      every id: Text {
        if (old self).has(day, id) { @has(day, id) or (day <= until and found.has(id)) }
      }
    }

    invariant every id: Text {
      if found.has(id) {
        any day: Date { day <= until and (old self).has(day, id) }
      }
    }

    found.add_all(next.forecasts)
  }

  found
}
