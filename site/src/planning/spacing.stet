// How long a break may be, and how soon a program may come again. Fills, refills and standbys keep
// to these, and the scheduler may go past them by hand.
import ../rules/week { Second, hour, minute }

pub const longest_break = 3 * minute

// The filler would rather leave a gap than start a program again within this time.
pub const soonest_repeat = 3 * hour

// Whether two showings of a program start too near each other, whichever comes first.
pub fn are_too_near(start: Second, other: Second) -> Bool { (start - other).abs() < soonest_repeat }
