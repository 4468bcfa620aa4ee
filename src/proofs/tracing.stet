// How a trace changes when the list of steps does.
part of tracing

// Changes to outcomes lose nothing, unless they rule a step out or show a kettle clean.
pub proof fn doubt_loses_nothing(was: [Step], now: [Step], source: Place, place: Place) {
  require was.size == now.size
  require every i in 0..was.size {
    was[i].from == now[i].from
      and was[i].into == now[i].into
      and passes_on(was[i], :possible) == passes_on(now[i], :possible)
      and shows_clean(was[i]) == shows_clean(now[i])
  }

  claim reaches(was, :possible, source, place) == reaches(now, :possible, source, place)

  if was.size > 0 {
    last = was.size - 1
    doubt_loses_nothing(was[..last], now[..last], source, place)
    doubt_loses_nothing(was[..last], now[..last], source, was[last].from)
  }
}

// If no step has drawn on a kettle since its cleaning, that cleaning's outcome affects nothing
// else.
pub proof fn cleaning_stays_in_kettle(
  was: [Step],
  now: [Step],
  at: Int,
  source: Place,
  place: Place,
) {
  require was.size == now.size and 0 <= at < was.size
  require every i in 0..was.size { i == at or was[i] == now[i] }
  require was[at].kind == :cleaning and now[at].kind == :cleaning and was[at].from == now[at].from
  require every i in at + 1..was.size { was[i].from != was[at].from }
  require place != was[at].from
  claim reaches(was, :possible, source, place) == reaches(now, :possible, source, place)

  last = was.size - 1
  if at < last {
    cleaning_stays_in_kettle(was[..last], now[..last], at, source, place)
    cleaning_stays_in_kettle(was[..last], now[..last], at, source, was[last].from)
  } else {
    prove was[..last] == now[..last]
  }
}

// Only kettles are ever emptied, so a lot always holds itself.
pub proof fn lot_holds_itself(steps: [Step], lot: Place) {
  require lot is :lot(_)
  require every step in steps {
    if step.kind is :cleaning | :start { step.from is :kettle(_) }
  }

  claim reaches(steps, :possible, lot, lot)

  if steps.size > 0 { lot_holds_itself(steps[..steps.size - 1], lot) }
}
