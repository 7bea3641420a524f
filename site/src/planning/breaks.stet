// Chooses trailers that add up to a break's length.

// Returns the positions of the lengths that come closest to `seconds` without going over. Each is
// used once at most, and those near the front are preferred.
pub fn best_fit(lengths: [Int], seconds: Size) -> List<Size> {
  require every length in lengths { length > 0 }

  // For each total that can be made, this has the position of the length that first completed it.
  var completed_by = List<Size?>.filled(seconds + 1, none)
  var best = 0
  for position, length in lengths {
    if best == seconds { break }
    for total in reverse length..=seconds {
      if completed_by[total] is none
          and (total == length or completed_by[total - length] is not none) {
        completed_by[total] = position
        best = max(best, total)
      }
    }
  }

  var chosen = List<Size>()
  while completed_by[best] is some(position) {
    chosen.push(position)
    best -= lengths[position]
  }

  chosen
}

expect best_fit([30, 20, 15, 10], 45) == [2, 0]
expect best_fit([30, 20], 40) == [0]
expect best_fit([30], 0).is_empty()

type Length = Int where 1 <= it <= 60

test "no other choice of trailers comes closer" (drawn: List<Length>, seconds: u8) {
  lengths = drawn[..min(drawn.size, 8)].map(length => Int(length))
  var totals: List<Int> = [0]
  for length in lengths { totals = totals + totals.map(total => total + length) }

  chosen = best_fit(lengths, seconds)
  expect Set.of(chosen).size == chosen.size
  expect chosen.sum(position => lengths[position]) == totals.filter(total => total <= seconds).max()
}
