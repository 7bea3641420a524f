// Fills one gap at a time with programs, and with breaks of trailers before, between and after.
import random
import ../rules/program { Language }
import ../rules/slots { Booking }
import ../rules/week { Second, Span, hour, minute }
import ./breaks
import ./spacing { longest_break }
import ./stock { Pick, Stock }
import ./taste { Pace }

// Only this much of a gap's end is searched for an exact fit. What's before it is just taken.
const horizon = 4 * hour
const tries_per_search = 250

pub type Search {
  stock: Stock,
  pace: Pace,
  // Extra points for some programs, by their ids.
  favorites: Map<Int, Int>,
  rng: random.Rng,
  picks: List<Pick> = [],
  // For an hour of the week, the lengths that its trailers can add up to. Age limits and licenses
  // change only on the hour, so this holds until a trailer's last showing is used or taken back.
  break_lengths: Map<Int, List<Bool>> = Map(),
}

// What's been learned while looking for one exact fit.
data Attempt {
  end: Second,
  // A tidy attempt starts each program at a round time, if there are trailers to get there.
  is_tidy: Bool,
  first_pick: Size,
  tries_left: Int = tries_per_search,
  dead_ends: Set<Int> = Set(),
  furthest: Second,
  furthest_picks: List<Pick> = [],
}

pub fn Search.new(
  take stock: Stock,
  take pace: Pace,
  favorites: Map<Int, Int>,
  seed: Int,
) -> Search {
  Search { stock, pace, favorites, rng: random.new(seed) }
}

pub fn Search.bookings(self) -> List<Booking> {
  @picks.map(pick => Booking { program: @stock.items[pick.item].id, start: pick.start })
}

// Where the earliest pick ends that's a first showing for a series with a regular slot.
pub fn Search.end_of_new_episode(self) -> Second? {
  pick = try @picks.first_where(pick => {
    item = @stock.items[pick.item]
    not (item.reserved.is_empty() or item.is_out_by(pick.start))
  })

  @stock.end_of(pick)
}

pub fn Search.fill(edit self, gap: Span) {
  var now = gap.start
  while now < gap.end {
    reached = if gap.end - now > horizon { @take_best(now, gap.end) } else { @fit(now, gap.end) }

    // If nothing can start now, an age limit or a license may open on the hour.
    now = if reached > now { reached } else { min((now / hour + 1) * hour, gap.end) }
  }
}

// Adds one program, and returns where it ends.
fn Search.take_best(edit self, now: Second, end: Second) -> Second {
  mark = @picks.size
  start = @round_time_after(now, end)
  _ = @add_break(Span { start: now, end: start })
  best = @ranked(start, end).first() else {
    @take_back_to(mark)
    return now
  }

  @add(best)
  @stock.end_of(best)
}

// Fills as much as it can, which is all of it if an exact fit is found, and returns where it ends.
fn Search.fit(edit self, now: Second, end: Second) -> Second {
  var attempt = Attempt { end, is_tidy: true, first_pick: @picks.size, furthest: now }
  if @reaches_end(now, edit attempt) { return end }
  attempt = Attempt { ..attempt, is_tidy: false, tries_left: tries_per_search, dead_ends: Set() }
  if @reaches_end(now, edit attempt) { return end }

  for pick in attempt.furthest_picks { @add(pick) }
  if end - attempt.furthest > longest_break { return attempt.furthest }

  // The seconds that trailers can't cover stay as a gap, and aren't worth another search.
  _ = @add_break(Span { start: attempt.furthest, end })
  end
}

// A search in depth. If it returns false, it has left the picks as they were.
fn Search.reaches_end(edit self, now: Second, edit attempt: Attempt) -> Bool {
  if now > attempt.furthest {
    attempt.furthest = now
    attempt.furthest_picks = @picks[attempt.first_pick..]
  }

  if @add_exact_break(Span { start: now, end: attempt.end }) { return true }
  if @goes_on_from(now, @round_time_after(now, attempt.end), edit attempt) { return true }
  not attempt.is_tidy and @goes_on_from(now, now, edit attempt)
}

// It runs a break from `now` up to `start`, and tries each program after that.
fn Search.goes_on_from(edit self, now: Second, start: Second, edit attempt: Attempt) -> Bool {
  if attempt.tries_left == 0 or attempt.dead_ends.has(start) { return false }
  attempt.tries_left -= 1

  before_break = @picks.size
  _ = @add_break(Span { start: now, end: start })
  mark = @picks.size
  for pick in @ranked(start, attempt.end) {
    @add(pick)
    if @reaches_end(@stock.end_of(pick), edit attempt) { return true }
    @take_back_to(mark)
  }

  @take_back_to(before_break)
  _ = attempt.dead_ends.add(start)
  false
}

// The programs that could start then and be over by `end`, with the best first. Of those that are
// equally long it has only the best, since the others would come to the same dead end.
fn Search.ranked(edit self, start: Second, end: Second) -> List<Pick> {
  daypart = taste.daypart_of(@stock.week.time_at(start) / hour)
  urgency = Language.all.map(language => @pace.appeal(language))
  var best_by_length = Map<Int, (Int, Pick)>()
  for position, item in @stock.items {
    program = item.program
    pick = Pick { item: position, start }
    left = end - start - program.length
    if left < 0 or program.is_trailer() or @stock.repeats_too_soon(pick) { continue }
    if not @stock.allows(position, Span { start, end: end - left }) { continue }

    points =
      taste.appeal(@stock, pick, daypart) + urgency[Int(program.language)] + ending_appeal(left)
    score = points + (@favorites.get(item.id) else 0) + @rng.below(30)
    if best_by_length.get(program.length) is some((best, _)) and best >= score { continue }
    best_by_length[program.length] = (score, pick)
  }

  best_by_length.values().sorted_by(((score, pick)) => (-score, pick.item)).map(((_, pick)) => pick)
}

// It's good to finish the gap, and bad to leave a scrap of it.
fn ending_appeal(seconds_left: Int) -> Int {
  if seconds_left <= longest_break { 20 } else if seconds_left < 15 * minute { -30 } else { 0 }
}

// The next five-minute mark that trailers can run up to, or else the next minute, or else `now`.
fn Search.round_time_after(edit self, now: Second, end: Second) -> Second {
  for step in [5 * minute, minute] {
    round = now.ceil_div(step) * step
    if round < end and @can_cover(Span { start: now, end: round }) { return round }
  }

  now
}

// Whether trailers can fill a span exactly, if it's all in one hour. It's asked after every program
// that's tried, and is far quicker than choosing them.
fn Search.can_cover(edit self, span: Span) -> Bool {
  if span.length() == 0 { return true }
  if span.length() > longest_break or @room_for_trailers(span) < span.length() { return false }
  if not @break_lengths.has(span.start / hour) {
    trailers = @trailers_for(Span { ..span, end: span.start + 1 })
    @break_lengths[span.start / hour] = breaks.totals(@lengths_of(trailers), longest_break)
  }

  @break_lengths[span.start / hour][span.length()]
}

fn Search.add_exact_break(edit self, span: Span) -> Bool {
  if not @can_cover(span) { return false }
  mark = @picks.size
  if @add_break(span) == span.end { return true }
  @take_back_to(mark)
  false
}

// Covers as much of the span as trailers can, starting with those that have rested the longest.
fn Search.add_break(edit self, span: Span) -> Second {
  if span.length() == 0 { return span.end }
  trailers = @trailers_for(span).sorted_by(position => @stock.items[position].starts.last() else 0)
  lengths = @lengths_of(trailers)
  var now = span.start
  for chosen in breaks.best_fit(lengths, @room_for_trailers(span)) {
    @add(Pick { item: trailers[chosen], start: now })
    now += lengths[chosen]
  }

  now
}

fn Search.trailers_for(self, span: Span) -> List<Size> {
  @stock.trailers.filter(position => @stock.allows(position, span))
}

fn Search.lengths_of(self, positions: [Size]) -> List<Int> {
  positions.map(position => Int(@stock.items[position].program.length))
}

// Trailers that were booked already, as on the day before, count toward a break that joins them.
fn Search.room_for_trailers(self, span: Span) -> Size {
  whole = @stock.break_around(span)
  if whole.length() <= longest_break { return span.length() }

  // It has to stop short of those that follow.
  (whole.start + longest_break - span.start).clamp(0, span.length() - 1)
}

fn Search.add(edit self, pick: Pick) {
  @picks.push(pick)
  @stock.hand_out(pick)
  @forget_breaks_if_spent(pick)
  @count_airtime(pick, 1)
}

fn Search.take_back_to(edit self, mark: Size) {
  while @picks.size > mark {
    pick = @picks.remove(@picks.size - 1)
    @forget_breaks_if_spent(pick)
    @stock.take_back(pick)
    @count_airtime(pick, -1)
  }
}

fn Search.forget_breaks_if_spent(edit self, pick: Pick) {
  item = @stock.items[pick.item]
  if item.program.is_trailer() and item.starts.size == item.program.showings_left {
    @break_lengths.clear()
  }
}

fn Search.count_airtime(edit self, pick: Pick, sign: Int) {
  program = @stock.items[pick.item].program
  @pace.count(if program.is_trailer() { :other } else { program.language }, sign * program.length)
}
