// How a suspension finds and breaks the links that are waiting to start.
part of hedges

// Lets the next suspension of a trade's new department find those of its links that are waiting to
// start.
fn Book.list_waiting(edit self, id: Name) {
  claim @has_listed_waiting(id, old self, @ledger.forecasts[id].links.size)

  trade = @ledger.forecasts[id]
  for at, link in trade.links {
    invariant @has_listed_waiting(id, old self, at)

    if link.held > 0 {
      @waiting.add(trade.department, link.terms.starts, id, @today)
    }
  }
}

// Breaks the links that are waiting to start during a suspension that begins today. Their days are
// then forgotten, so the next suspension has none of this work to do again.
fn Book.stop_waiting(edit self, department: Name) -> List<Movement> {
  claim has_same_links(old @ledger, @ledger)
  claim has_swept_all(department, old self, self)

  last_day = @policy.suspended_through(@today)
  trades = @waiting.take_through(department, last_day)

  var movements = List<Movement>()
  for id in trades {
    invariant every other: Text {
      if trades.has(other) and not _rest.has(other) and (old self).owns(department, other) {
        @has_swept(other, department, old @ledger)
      } else {
        @ledger.forecasts.get(other) == (old @ledger).forecasts.get(other)
      }
    }

    if @ledger.forecasts[id].department != department { continue }  // It's been reassigned.
    movements += @ledger.apply(id, :suspension(last_day), @policy, @today)
  }

  movements
}
