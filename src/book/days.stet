// The passing of time. The agenda has each day on which time alone may change a trade, so all the
// others are skipped.
part of hedges

// Goes to the next day on the agenda, or to `date` if that comes first.
fn Book.skip_toward(edit self, date: Date) {
  proved require @today < date
  claim @today <= date
  claim if (old self).is_sound() {
    @today > old @today
      and has_aged(old self, self)
      and suspends_from(old @today.day_number() + 1, old self, self)
  }

  claim has_same_links(old @ledger, @ledger)

  next = @agenda.take_next(date) else Review { day: date, forecasts: Set() }
  @today = next.day
  proof if (old self).is_sound() { prove @heeds_suspensions() }

  // Failures come first, since a suspension stops the links that would start on the same day.
  @judge_all(next.forecasts)
  spec judged = @ledger
  @review(next.forecasts)
  proof if (old self).is_sound() { skip_is_sound(old self, judged, self, next.forecasts) }
}

fn Book.judge_all(edit self, forecasts: Set<Name>) {
  claim has_same_links(old @ledger, @ledger)
  claim suspends_from(@today.day_number(), old self, self)
  claim if (old self).heeds_suspensions() {
    @heeds_suspensions() and @has_stopped(old @ledger, @ledger)
  }

  for id in forecasts {
    invariant if (old self).heeds_suspensions() {
      @heeds_suspensions() and @has_stopped(old @ledger, @ledger)
    }

    spec earlier = self
    @judge(id)
    proof if (old self).heeds_suspensions() { stops_add_up(old @ledger, earlier, self) }
  }
}

fn Book.review(edit self, forecasts: Set<Name>) {
  claim has_same_links(old @ledger, @ledger)
  claim if (old self).heeds_suspensions() { @heeds_suspensions() }
  claim @has_reviewed_all(forecasts, old @ledger)

  for id in forecasts {
    invariant if (old self).heeds_suspensions() { @heeds_suspensions() }
    invariant every other: Text {
      if forecasts.has(other) and not _rest.has(other) {
        @has_reviewed(other, old @ledger)
      } else {
        @ledger.forecasts.get(other) == (old @ledger).forecasts.get(other)
      }
    }

    @apply(id, :new_day(@is_suspended(@ledger.forecasts[id].department)))
  }
}

fn Book.review_on(edit self, date: Date?, forecast: Name) {
  claim @will_review(forecast, date)
  claim @agenda.includes(old @agenda)
  claim if (old @agenda).is_after(@today) { @agenda.is_after(@today) }

  if date is some(day) and day > @today { @agenda.add(day, forecast) }
}
