// The library as the filler sees it, with the showings that it has handed out so far. This only
// steers the search. If it allowed too much, the filler or the schedule would refuse the booking.
import ../rules/program { Program }
import ../rules/schedule { Schedule }
import ../rules/slots { Booking }
import ../rules/week { Second, Span, Week, whole_day }
import ./listing { Kind }
import ./premieres { Premiere }
import ./regulars { Regulars }
import ./spacing
import ./wishes { Permit, Wishes }

pub data Item {
  id: Int,
  program: Program,
  // These two are noted once, since working with dates is slow.
  is_licensed_all_week: Bool,
  is_license_ending: Bool,
  // The position of the first item that has this title.
  series: Size,
  // The positions of the nearest episodes that must have their first showings before this one does.
  waits_for: List<Size>,
  // The kinds of showing that are kept for its series' regular slots.
  reserved: List<Kind>,
  permits: List<Permit> = [],
  premiere: Premiere? = none,
  starts: List<Second> = [],
}

// A showing of the item that has this position.
pub data Pick { item: Size, start: Second }

pub type Stock {
  pub readonly week: Week,
  pub readonly items: List<Item>,
  // The positions of the items that are trailers.
  pub readonly trailers: List<Size>,
  series_starts: List<List<Second>>,
  pinned_starts: Set<Second>,
  // The trailers that have been handed out, from each one's start to its end, and back.
  trailer_ends: Map<Second, Second> = Map(),
  trailer_starts: Map<Second, Second> = Map(),
}

// The bookings that `wishes` holds count as handed out, like those on the schedule.
pub fn Stock.new(schedule: Schedule, regular_slots: Regulars, wishes: Wishes) -> Stock {
  ids = schedule.library.keys()
  programs = schedule.library.values()
  (week, sunday) = (schedule.week, schedule.week.date_of(:sunday))
  waits = waits_among(programs)
  var items = List<Item>(), positions = Map<Int, Size>(), series = Map<Text, Size>()
  for position, program in programs {
    positions[ids[position]] = position
    items.push(Item {
      id: ids[position],
      program,
      is_licensed_all_week: program.licensed_from <= week.monday
        and sunday < program.licensed_until,
      is_license_ending: program.licensed_until <= sunday,
      series: series.get_or_insert(program.title, position),
      waits_for: waits[position],
      reserved: regulars.kinds_for(program, regular_slots),
    })
  }

  for premiere in wishes.premieres {
    items[positions[premiere.booking.program]].premiere = premiere
  }

  for permit in wishes.permits {
    booking = permit.planned.booking() else panic("a permit is for a showing")
    items[positions[booking.program]].permits.push(permit)
  }

  bookings = schedule.bookings() + wishes.held
  var stock = Stock {
    week,
    items,
    trailers: positions.values().filter(position => programs[position].is_trailer()),
    series_starts: List.filled(ids.size, []),
    pinned_starts: Set.of(bookings.filter(it => it.is_pinned).map(it => it.start)),
  }

  for booking in bookings {
    item = positions.get(booking.program) else panic("only the library's programs are booked")
    stock.hand_out(Pick { item, start: booking.start })
  }

  stock
}

// What each program waits for. A new episode waits only for the new one before it, which waits for
// the rest. One that a later episode has overtaken waits for itself, and so is never in turn.
fn waits_among(programs: [Program]) -> List<List<Size>> {
  var series = Map<Text, List<Size>>()
  for position, program in programs {
    if program.is_episode() { series.get_or_insert(program.title, []).push(position) }
  }

  var waits = List<List<Size>>.filled(programs.size, [])
  for _, positions in series {
    episodes = positions.sorted_by(it => programs[it].episode else 0)
    last_out = episodes.last_where(it => programs[it].is_shown_before)

    // `alike` gathers the episodes that have the latest number. There's usually one, since the
    // library refuses a second, but the schedule doesn't rely on that and so neither does this.
    // Those that share a number don't wait for each other, and the next number waits for them all.
    var before = List<Size>(), alike = List<Size>()
    for position in episodes.filter(it => not programs[it].is_shown_before) {
      program = programs[position]
      if alike.any(it => programs[it].precedes(program)) { before = replace(edit alike, []) }
      alike.push(position)
      is_overtaken = last_out is some(out) and program.precedes(programs[out])
      waits[position] = if is_overtaken { [position] } else { before }
    }
  }

  waits
}

// Whether the rules let an item be on the air for the whole of a span.
pub fn Stock.allows(self, position: Size, span: Span, is_pinned: Bool = false) -> Bool {
  item = @items[position]
  item.starts.size < item.program.showings_left
    and item.program.is_late_enough_for(@week, span)
    and (item.is_licensed_all_week or item.program.is_licensed_for(@week, span))
    and item.waits_for.all(earlier => @items[earlier].is_out_by(span.start))
    and @spares_premiere(item, Booking { program: item.id, start: span.start, is_pinned })
    and (is_pinned or not item.is_reserved_at(span.start))
}

fn Stock.spares_premiere(self, item: Item, showing: Booking) -> Bool {
  premiere = item.premiere else return true

  // A standby has taken this rerun off so that it wouldn't be a first showing.
  if item.has_only_rerun_slots()
      and premiere.reruns.has(showing)
      and not showing.is_pinned
      and not item.is_out_by(showing.start) {
    return false
  }

  start = item.starts.min() else return true
  premiere.allows(showing, Booking { ..showing, start, is_pinned: @pinned_starts.has(start) })
}

fn Item.has_only_rerun_slots(self) -> Bool {
  @reserved.has(:rerun) and not @reserved.has(:premiere)
}

fn Item.is_reserved_at(self, start: Second) -> Bool {
  if @reserved.is_empty() { return false }
  kind: Kind = if @is_out_by(start) { :rerun } else { :premiere }
  @reserved.has(kind) and not @has_permit(kind, start)
}

// A first showing can only come back once, but a rerun has to be kept from doing so again.
fn Item.has_permit(self, kind: Kind, start: Second) -> Bool {
  spans = @permits.filter(it => it.planned.kind == kind).map(it => it.starts)
  is_used = kind == :rerun and spans.any(span => @starts.any(other => span.has(other)))
  spans.any(span => span.has(start)) and not is_used
}

pub fn Item.is_out_by(self, second: Second) -> Bool {
  @program.is_shown_before or @starts.any(start => start < second)
}

pub fn Stock.hand_out(edit self, pick: Pick) {
  @items[pick.item].starts.push(pick.start)
  @series_starts[@items[pick.item].series].push(pick.start)
  if @items[pick.item].program.is_trailer() {
    end = @end_of(pick)
    @trailer_ends[pick.start] = end
    @trailer_starts[end] = pick.start
  }
}

// Undoes the latest `hand_out`.
pub fn Stock.take_back(edit self, pick: Pick) {
  _ = @items[pick.item].starts.pop()
  _ = @series_starts[@items[pick.item].series].pop()
  if @trailer_ends.swap_remove(pick.start) is some(end) { _ = @trailer_starts.swap_remove(end) }
}

pub fn Stock.end_of(self, pick: Pick) -> Second { pick.start + @items[pick.item].program.length }

// The break that a span would be part of, with the trailers that run up to it or on from it.
pub fn Stock.break_around(self, span: Span) -> Span {
  var whole = span
  while @trailer_starts.get(whole.start) is some(start) { whole.start = start }
  while @trailer_ends.get(whole.end) is some(end) { whole.end = end }
  whole
}

pub fn Stock.repeats_too_soon(self, pick: Pick) -> Bool {
  @items[pick.item].starts.any(start => spacing.are_too_near(start, pick.start))
}

// How near a showing would be to the item's nearest other one.
pub fn Stock.repeat_distance(self, pick: Pick) -> Int {
  distance(@items[pick.item].starts, pick.start)
}

pub fn Stock.series_distance(self, pick: Pick) -> Int {
  distance(@series_starts[@items[pick.item].series], pick.start)
}

fn distance(starts: [Second], second: Second) -> Int {
  var nearest = 7 * whole_day
  for start in starts { nearest = min(nearest, (start - second).abs()) }
  nearest
}
