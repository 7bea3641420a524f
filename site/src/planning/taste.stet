// What makes one program a better choice than another, among those that the rules allow. It's all
// in points, where 100 is about the difference between a good hour for a program and a bad one.
import ../rules/program { Genre, Language }
import ../rules/week { hour, minute }
import ./stock { Pick, Stock }

pub type Daypart = morning | daytime | teatime | prime | late

pub table daypart_of(hour_of_day: Int) -> Daypart {
  6..=9   => :morning
  10..=15 => :daytime
  16..=17 => :teatime
  18..=22 => :prime
  else    => :late
}

table suitability(genre: Genre, daypart: Daypart) -> Int {
  :children            | :morning                    => 90
  :children            | :teatime                    => 50
  :children            | :daytime                    => -40
  :children            | _                           => -200
  :lifestyle           | :daytime or :teatime        => 50
  :lifestyle           | :morning or :prime          => 20
  :factual or :culture | :daytime or :prime or :late => 40
  :drama               | :prime or :late             => 70
  :drama               | :daytime or :teatime        => 20
  :film                | :prime or :late             => 70
  :film                | :daytime                    => 10
  :drama or :film      | :morning                    => -60
  _                    | _                           => 0
}

pub fn appeal(stock: Stock, pick: Pick, daypart: Daypart) -> Int {
  item = stock.items[pick.item]
  program = item.program
  var points = suitability(program.genre, daypart) + variety(stock, pick)

  // First showings are saved for the evening, unless they're for children.
  if not item.is_out_by(pick.start) and program.genre != :children {
    points += if daypart == :prime { 50 } else { -50 }
  }

  // A showing that isn't used before the license ends is lost.
  if item.is_license_ending { points += 30 }

  // Short programs are kept for the corners that nothing else fits.
  points + min(program.length / minute, 30) - 15 * item.starts.size
}

fn variety(stock: Stock, pick: Pick) -> Int {
  if stock.repeat_distance(pick) < 14 * hour { return -160 }
  match stock.series_distance(pick) / hour {
    0..=2 => -110
    3..=13 => -45
    else => 0
  }
}

// Spreads the airtime that each language is owed over the seconds that are still open.
pub type Pace {
  owed_at_first: List<Int>,
  owed: List<Int>,
  open_at_first: Int,
  open: Int,
  lead: Int,
}

// `owed` has the seconds for each of `Language.all`. With a `lead` of 25, the aim is to have met
// the targets when 25% of the open seconds are left.
pub fn Pace.new(owed: List<Int>, open: Int, lead: Int) -> Pace {
  Pace { owed_at_first: owed, owed, open_at_first: open, open, lead }
}

// A negative number of seconds takes a showing back.
pub fn Pace.count(edit self, language: Language, seconds: Int) {
  @owed[Int(language)] -= seconds
  @open -= seconds
}

pub fn Pace.appeal(self, language: Language) -> Int {
  owed = @owed[Int(language)]
  if owed <= 0 { return -15 }
  percent_left = max(0, 100 * @open / max(@open_at_first, 1) - @lead)
  minutes_behind = (owed - @owed_at_first[Int(language)] * percent_left / 100) / minute
  if minutes_behind <= 0 { max(minutes_behind, -15) } else { min(minutes_behind, 60) + 3 * @lead }
}
