// Chooses trailers that add up to a break's length.

// Returns the positions of the fewest lengths that come closest to `seconds` without going over.
// Each is used once at most, and in a tie those near the front are preferred.
pub fn best_fit(lengths: [Int], seconds: Size) -> List<Size> {
  require every length in lengths { length > 0 }

  // This has the best way so far of making each total.
  var ways = List<List<Size>?>.filled(seconds + 1, none)
  ways[0] = some([])
  for position, length in lengths {
    for total in reverse length..=seconds {
      rest = ways[total - length] else continue
      if ways[total] is some(known) and known.size <= rest.size + 1 { continue }
      ways[total] = rest + [position]
    }
  }

  ways.filter_map(way => way).last() else panic("a total of 0 can always be made")
}

// For each total from 0 to `seconds`, whether some of the lengths add up to just that.
pub fn totals(lengths: [Int], seconds: Size) -> List<Bool> {
  require every length in lengths { length > 0 }

  var can_make = List.filled(seconds + 1, false)
  can_make[0] = true
  for length in lengths {
    for total in reverse length..=seconds {
      if can_make[total - length] { can_make[total] = true }
    }
  }

  can_make
}

expect best_fit([30, 20, 15, 10], 45) == [0, 2]
expect best_fit([5, 10, 15, 30, 30], 30) == [3]
expect best_fit([30, 20], 40) == [0]
expect best_fit([30], 0).is_empty()

type Length = Int where 1 <= it <= 60

test "no other choice of trailers comes closer" (drawn: List<Length>, seconds: u8) {
  lengths = drawn[..min(drawn.size, 8)].map(length => Int(length))
  var sums: List<Int> = [0]
  for length in lengths { sums = sums + sums.map(sum => sum + length) }

  chosen = best_fit(lengths, seconds)
  expect Set.of(chosen).size == chosen.size
  expect chosen.sum(position => lengths[position]) == sums.filter(sum => sum <= seconds).max()
  expect totals(lengths, seconds) == List.filled_by(Int(seconds) + 1, total => sums.has(total))
}
