// The extra points with which a standby steers the filler. What was planned comes first, in its
// order as far as can be, and no other first showing is spent.
import ./listing { Entry }
import ./plan { Plan }
import ./turns { Turn }

// What a displaced showing was.
pub table Standing | points: Int {
  pin              | 3000
  first_showing    | 2000
  slot_rerun       | 1300
  other_rerun      | 600
}

// This is for a program that's never been shown, and wasn't planned for the window.
const points_for_another_first_showing = -150

// A showing loses points for each that was planned ahead of it, but never so many that it falls
// behind the next standing.
const points_lost_per_place = 40
const most_places_counted = 10

// The points by the programs' ids. `displaced` is in the order that was planned.
pub fn among(displaced: [Entry], served: [Turn], plan: Plan) -> Map<Int, Int> {
  var points = Map<Int, Int>()
  for id, program in plan.library {
    if not program.is_shown_before { points[id] = points_for_another_first_showing }
  }

  for place, entry in displaced.filter(entry => entry.kind is :premiere | :rerun) {
    booking = entry.booking() else continue
    own = standing_of(entry, served).points
      - points_lost_per_place * min(place, most_places_counted)
    points[booking.program] = max(points.get(booking.program) else 0, own)
  }

  points
}

fn standing_of(entry: Entry, served: [Turn]) -> Standing {
  if entry.is_pinned() { return :pin }
  if entry.kind == :premiere { return :first_showing }
  if served.any(turn => turn.showing == entry.booking()) { :slot_rerun } else { :other_rerun }
}
