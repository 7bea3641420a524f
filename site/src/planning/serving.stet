// Finds the episode for each turn of a regular slot, or the reason that it's missed.
import ../rules/ledger
import ../rules/program { Library, Program }
import ../rules/slots { Booking, Slot }
import ../rules/week { Second, Span, Week }
import ./edits { Obstacle }
import ./filler
import ./plan { Plan }
import ./premieres { Premiere }
import ./spacing
import ./turns { Turn }
import ./wishes { Wishes }

// Why the episode that's due can't go there. A Second is the start of another showing of it.
pub type Hindrance =
  | obstacle(Obstacle)
  | past_the_week
  | first_shown_at(Second)
  | too_near(Second)
  | taken_by(programs: List<Int>)

pub type Miss =
  | skipped_by_the_clocks
  | aired
  | no_episodes
  | none_new
  | none_shown
  | none_to_spare
  | none_licensed
  | hindered(episode: Int, by: Hindrance)

// The week as the turns find it, with the episodes that it has given out so far.
pub type Roster {
  pub readonly turns: List<Turn>,
  week: Week,
  // A turn before this has gone by.
  earliest: Second,
  // The episodes of each series that has a slot, in order.
  series: Map<Text, Library>,
  premieres: List<Premiere>,
  taken: List<Slot>,
  // Each program's bookings, by its id.
  showings: Map<Int, List<Booking>>,
  // The unpinned bookings that served a turn from the outset.
  placed: Set<Booking>,
}

// `yielding` has the starts of the bookings that would give way, if they aren't pinned.
pub fn Roster.new(
  plan: Plan,
  wishes: Wishes,
  earliest: Second,
  yielding: Set<Int> = Set(),
) -> Roster {
  entries = plan.entries()
  all_turns = turns.of(plan, entries)
  var series = Map.of(all_turns, turn => (turn.regular.series, Library()))
  numbered = plan.library.keys().filter(id => plan.library[id].is_episode())
  for id in numbered.sorted_by(id => number_of(plan.library[id])) {
    program = plan.library[id]
    if edit series.get(program.title) is some(episodes) { episodes[id] = program }
  }

  var showings = Map<Int, List<Booking>>()
  for booking in entries.filter_map(entry => entry.booking()) + wishes.held {
    showings.get_or_insert(booking.program, []).push(booking)
  }

  Roster {
    turns: all_turns,
    week: plan.week,
    earliest,
    series,
    premieres: wishes.premieres,
    taken: entries
      .map(entry => entry.slot)
      .filter(
        slot => not (slot.is_gap()
          or (yielding.has(slot.span.start) and slot.content is :program(_, false)))
      ),
    showings,
    placed: Set.of(all_turns.filter_map(turn => turn.showing).filter(it => not it.is_pinned)),
  }
}

// The episodes for the window's unserved turns, apart from any that would run on past its end. A
// turn whose episode has a permit is left to the search.
pub fn episodes_for(plan: Plan, window: Span, wishes: Wishes) -> List<Booking> {
  if plan.regulars.is_empty() { return [] }
  var roster = Roster(plan, wishes, window.start), episodes = List<Booking>()
  for at, turn in copy roster.turns {
    if turn.showing is not none or not window.has(turn.start) { continue }
    if wishes.permits.any(it => it.turn?.clock() == turn.clock()) { continue }
    episode = roster.episode_for(turn) catch _ { continue }
    if plan.span_of(episode).end > window.end { continue }
    roster.give(at, episode)
    episodes.push(episode)
  }

  episodes
}

// Each of the week's turns is served, only awaits a fill, or is missed.
pub data Outlook { served: Int = 0, awaiting: Int = 0, missed: List<(Turn, Miss)> = [] }

// It goes by what a fill of the whole week would do now.
pub fn outlook(plan: Plan) -> Outlook {
  var found = Outlook {}
  wishes = Wishes { premieres: premieres.among(plan.entries()) }
  loose = filler.trailers_beside_gaps(plan.schedule())
  var roster = Roster(plan, wishes, plan.aired_until(), yielding: loose)
  for at, turn in copy roster.turns {
    if turn.showing is not none {
      found.served += 1
      continue
    }

    episode = roster.episode_for(turn) catch miss {
      found.missed.push((turn, miss))
      continue
    }

    roster.give(at, episode)
    found.awaiting += 1
  }

  found
}

fn Roster.give(edit self, at: Size, episode: Booking) {
  @taken.push(Slot {
    span: @span_of(episode.program, @turns[at]),
    content: :program(episode.program, false),
  })

  @showings.get_or_insert(episode.program, []).push(episode)
  @turns[at].showing = episode

  // A kept showing may only now be a rerun again, and so serve a later turn.
  (series, showings) = (copy @turns[at].regular.series, @showings_of(episode.program))
  for edit later in @turns[at + 1..] {
    if later.showing is none
        and later.regular.series == series
        and later.regular.kind == :reruns
        and @week.clock_at(later.start) == later.clock() {
      later.showing = showings.first_where(it => it.start == later.start)
    }
  }
}

pub fn Roster.episode_for(self, turn: Turn) -> Booking {
  if @week.clock_at(turn.start) != turn.clock() { fail Miss.skipped_by_the_clocks }
  series = @series[turn.regular.series]
  episodes = series.keys()
  if episodes.is_empty() { fail Miss.no_episodes }

  id = match turn.regular.kind {
    :new_episodes => @new_episode(turn, episodes)
    :reruns => @rerun(turn, episodes)
  }

  if @hindrance(id, turn, _ => true) is some(hindrance) { fail Miss.hindered(id, hindrance) }
  Booking { program: id, start: turn.start }
}

fn Roster.new_episode(self, turn: Turn, episodes: [Int]) -> Int {
  id = episodes.first_where(id => not @is_out(id, turn)) else fail Miss.none_new
  @check_first_cause(id, turn)
  id
}

fn Roster.rerun(self, turn: Turn, episodes: [Int]) -> Int {
  series = @series[turn.regular.series]
  var passed = turn.regular.first_rerun - 1
  for earlier in @turns {
    if earlier.id == turn.id and earlier.start < turn.start and earlier.showing is some(showing) {
      passed = number_of(series[showing.program])
    }
  }

  shown = episodes.filter(id => @is_out(id, turn)).sorted_by(id => number_of(series[id]) <= passed)
  if shown.is_empty() { fail Miss.none_shown }

  var miss = Miss.none_to_spare
  for id in shown {
    (showings, allowed) = (@showings_of(id), series[id].showings_left)
    if not series[id].is_licensed_for(@week, @span_of(id, turn)) {
      if showings.size < allowed { miss = :none_licensed }
    } else if showings.count(it => not @follows_from(turn, it)) < allowed {
      @check_first_cause(id, turn)
      if showings.size < allowed { return id }
    }
  }

  fail miss
}

// An episode that misses a turn goes on to a later one, which mustn't then pass for the reason. So
// a turn is first judged as the fill found it, before the later ones were served.
fn Roster.check_first_cause(self, id: Int, turn: Turn) {
  if @hindrance(id, turn, it => not @follows_from(turn, it)) is some(hindrance) {
    fail Miss.hindered(id, hindrance)
  }

  if turn.start < @earliest { fail Miss.aired }
}

fn Roster.follows_from(self, turn: Turn, booking: Booking) -> Bool {
  booking.start > turn.start and @placed.has(booking)
}

// Unpinned programs come last, since they also fill a time that was missed for another reason.
fn Roster.hindrance(self, id: Int, turn: Turn, counts: fn(Booking) -> Bool) -> Hindrance? {
  series = @series[turn.regular.series]
  span = @span_of(id, turn)
  in_the_way = @taken.filter(it => it.span.overlaps(span) and (it.booking().map(counts) else true))
  for slot in in_the_way {
    if slot.content is :event(occurrence) { return :obstacle(:event(occurrence.event)) }
    if slot.content is :program(other, true) { return :obstacle(:pin(other)) }
  }

  if span.length() < series[id].length { return :past_the_week }
  times_shown = Map.of(series.keys(), it => (it, @times_shown(it, turn)))
  if ledger.objection(series[id], id, span, @week, series, times_shown) is some(refusal) {
    return :obstacle(:rule(refusal))
  }

  others = @showings_of(id).filter(counts)
  if others.min_by(it => it.start) is some(first)
      and turn.start < first.start
      and @premieres.first_where(it => it.booking.program == id) is some(premiere)
      and not premiere.allows(Booking { program: id, start: turn.start }, first) {
    return :first_shown_at(first.start)
  }

  if others.size >= series[id].showings_left { return :obstacle(:rule(:no_showings_left)) }
  if others.first_where(it => spacing.are_too_near(it.start, turn.start)) is some(near) {
    return :too_near(near.start)
  }

  if in_the_way.is_empty() {
    none
  } else {
    :taken_by(in_the_way.filter_map(it => it.booking()?.program))
  }
}

// It's cut short at the week's end.
fn Roster.span_of(self, id: Int, turn: Turn) -> Span {
  end = turn.start + @series[turn.regular.series][id].length
  Span { start: turn.start, end: min(end, @week.length()) }
}

fn Roster.showings_of(self, id: Int) -> List<Booking> { @showings.get(id) else [] }

fn Roster.times_shown(self, id: Int, turn: Turn) -> Int {
  @showings_of(id).count(it => it.start < turn.start)
}

fn Roster.is_out(self, id: Int, turn: Turn) -> Bool {
  @series[turn.regular.series][id].is_shown_before or @times_shown(id, turn) > 0
}

fn number_of(program: Program) -> Int { program.episode else panic("it's part of a series") }
