// What has to be minded when programs are placed, beyond what the plan shows.
import ../rules/slots { Booking }
import ../rules/week { Span }
import ./listing { Entry }
import ./premieres { Premiere }
import ./turns { Turn }

pub data Wishes {
  // The first showings that have to stay the first.
  premieres: List<Premiere>,
  // Extra points for some programs, by their ids.
  favorites: Map<Int, Int> = Map(),
  // Bookings after the window that are off the schedule for now, and may return. The fill neither
  // spends their showings nor repeats them too soon.
  held: List<Booking> = [],
  // The showings that a standby may bring back outside their regular slots.
  permits: List<Permit> = [],
}

// Lets the filler bring one planned showing back.
pub data Permit {
  planned: Entry,
  // When it may start.
  starts: Span,
  // The turn that it served.
  turn: Turn?,
}
