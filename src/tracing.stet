// Follows ingredients through the kitchen's steps. Order matters: what goes into a batch after part
// of it was taken out doesn't reach that part.
part proofs/tracing

import ./steps { Certainty, Place, Step }

// The kitchen's rule for when something from `source` is in `place`, after these steps. Every claim
// about a trace is stated in these terms, so it shares no helper with the code.
pub spec fn reaches(steps: [Step], certainty: Certainty, source: Place, place: Place) -> Bool {
  last = steps.last() else return source == place
  earlier = steps[..steps.size - 1]
  if shows_clean(last) and place == last.from { return false }
  reaches(earlier, certainty, source, place)
    or (passes_on(last, certainty)
      and place == last.into
      and reaches(earlier, certainty, source, last.from))
}

pub spec fn shows_clean(step: Step) -> Bool {
  (step.kind == :cleaning and step.outcome is :confirmed | :ruled_in)
    or (step.kind == :start and step.outcome == :ruled_out)
}

pub spec fn passes_on(step: Step, certainty: Certainty) -> Bool {
  match certainty {
    :possible => step.kind != :cleaning and step.outcome != :ruled_out
    :definite => step.kind is :pour | :transfer and step.outcome is :confirmed | :ruled_in
  }
}

// The steps in the kitchen's order, given their indexes in that order.
pub spec fn in_order(steps: [Step], order: [Size]) -> [Step] {
  require every index in order { index < steps.size }
  claim result.size == order.size
  claim every at in 0..order.size { result[at] == steps[order[at]] }

  order.map(index => steps[index])
}

pub spec fn inserted<T: Exact>(items: [T], at: Int, item: T) -> [T] {
  require 0 <= at <= items.size

  items[..at] + [item] + items[at..]
}

// `route` has the index of each step that was met on the way, in the kitchen's order. It explains a
// trace, and has no part in deciding one.
pub data Trace { places: Set<Place>, route: List<Size> }

// Returns the places that hold something from any of the sources.
pub fn downstream(
  steps: [Step],
  order: [Size],
  certainty: Certainty,
  sources: Set<Place>,
) -> Trace {
  proved require every index in order { index < steps.size }
  claim every place: Place {
    result.places.has(place)
      == any source in sources { reaches(in_order(steps, order), certainty, source, place) }
  }

  var places = copy sources, route = List<Size>()
  for at, index in order {
    invariant every place: Place {
      places.has(place) == any source in sources {
        reaches(in_order(steps, order)[..at], certainty, source, place)
      }
    }

    step = steps[index]
    if not places.has(step.from) { continue }
    route.push(index)
    if step.empties() { _ = places.swap_remove(step.from) }
    if step.carries(certainty) { places.add(step.into) }
  }

  Trace { places, route }
}

// Returns the places whose original contents are in any of the targets.
pub fn upstream(steps: [Step], order: [Size], certainty: Certainty, targets: Set<Place>) -> Trace {
  proved require every index in order { index < steps.size }
  claim every source: Place {
    result.places.has(source)
      == any target in targets { reaches(in_order(steps, order), certainty, source, target) }
  }

  var places = copy targets, route = List<Size>()
  for at, index in reverse order {
    invariant every source: Place {
      (any target in targets { reaches(in_order(steps, order), certainty, source, target) })
        == any place in places {
          reaches(in_order(steps, order)[..at], certainty, source, place)
        }
    }

    step = steps[index]
    if places.has(step.into) or (step.empties() and places.has(step.from)) { route.push(index) }
    if step.empties() { _ = places.swap_remove(step.from) }
    if step.carries(certainty) and places.has(step.into) { places.add(step.from) }
  }

  Trace { places, route: route.reversed() }
}

// Returns the lots in a batch, sorted by name.
pub fn lots_in(steps: [Step], order: [Size], certainty: Certainty, batch: Str) -> List<Text> {
  proved require every index in order { index < steps.size }
  claim every lot: Text {
    result.has(lot) == reaches(in_order(steps, order), certainty, :lot(lot), :batch(batch))
  }

  places = upstream(steps, order, certainty, Set.of([Place.batch(batch)])).places
  var lots = List<Text>()
  for place in places {
    invariant every lot: Text {
      lots.has(lot) == (places.has(:lot(lot)) and not _rest.has(:lot(lot)))
    }

    if place is :lot(lot) { lots.push(lot) }
  }

  lots.sorted()
}
