// The first showings that were planned before a fill, a refill or a standby. They're noted before
// anything is taken off, since a rerun looks like a first showing once the real one has gone.
import ../rules/slots { Booking }
import ./listing { Entry }

pub data Premiere { booking: Booking, reruns: List<Booking> }

pub fn among(entries: [Entry]) -> List<Premiere> {
  claim every entry in entries {
    if entry.kind == :premiere and entry.booking() is some(booking) {
      any premiere in result { premiere.booking == booking }
    }
  }

  reruns = bookings_of(entries, :rerun)
  bookings_of(entries, :premiere).map(booking => Premiere {
    booking,
    reruns: reruns.filter(it => it.program == booking.program),
  })
}

// The pinned first showings that are still booked, but now have another showing ahead of them.
pub fn overtaken_pins(before: [Entry], after: [Booking]) -> List<Booking> {
  bookings_of(before, :premiere).filter(
    first => first.is_pinned and after.has(first) and after.any(it => it.is_ahead_of(first))
  )
}

fn bookings_of(entries: [Entry], kind: listing.Kind) -> List<Booking> {
  entries.filter(entry => entry.kind == kind).filter_map(entry => entry.booking())
}

// Whether its program may have a new showing, given the earliest that it has now. Nothing goes
// ahead of the first showing. If a standby has pushed that out, it returns only ahead of the
// reruns.
pub fn Premiere.allows(self, showing: Booking, earliest: Booking) -> Bool {
  if showing.start < earliest.start { return not @is_stood_for_by(earliest) }
  if showing.start == @booking.start { return false }
  @is_stood_for_by(earliest) or @is_pinned_rerun(showing)
}

// Whether a showing is this one, at its own time or at the one that it has moved to.
fn Premiere.is_stood_for_by(self, showing: Booking) -> Bool {
  showing.start == @booking.start or not (@reruns.has(showing) or @is_pinned_rerun(showing))
}

// A standby pins only what was pinned.
fn Premiere.is_pinned_rerun(self, showing: Booking) -> Bool {
  showing.is_pinned and not @booking.is_pinned
}
