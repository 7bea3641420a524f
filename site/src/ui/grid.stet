// The week as seven columns, in which each slot is as tall as it is long.
import icons { Icon }
import ../planning/listing { Entry }
import ../planning/wording
import ../rules/week { Day, Second, Span, Week, hour, minute, opening_hour }
import ./desk
import ./filling

pub table Zoom | label: Str | pixels_a_minute: F64 {
  small        | "Overview" | 0.6
  medium       | "Closer"   | 1.2
  large        | "Closest"  | 2.8
}

// How many words a block has room for.
table room_in(pixels: Int) -> Literal {
  0..=9   => "no-line"
  10..=30 => "one-line"
  31..=48 => "two-lines"
  else    => "many-lines"
}

pub view Grid(zoom: Zoom, selected: Second?, on.select: Second) {
  <div class="grid" id="grid" style.--minute="{zoom.pixels_a_minute}px">
    <div class="axis"><div class="head"></div><Hours/></div>
    for day in Day.all {
      <section class="day" aria-label={day.label}>
        <DayHead day={day}/>
        <Column
          zoom={zoom}
          week={desk.week}
          entries={desk.entries}
          span={desk.week.span_of(day)}
          selected={selected}
          on.select={on.select(value)}
        />
      </section>
    }
  </div>
}

view Hours() {
  <div class="hours" aria-hidden="true">
    for i in 0..24 {
      <span>{wording.short_time((opening_hour + i) % 24 * hour)}</span>
    }
  </div>
}

view DayHead(day: Day) {
  live span = desk.week.span_of(day)

  <div class="head">
    <h2>"{day.short} " <small>{wording.day_and_month(desk.week.date_of(day))}</small></h2>
    if @span.length() != 24 * hour {
      <span class="badge warning" title="The clocks change tonight">
        "{@span.length() / hour} h"
      </span>
    }
    <button
      class="ghost icon small"
      aria-label="Refill {day.label}"
      data-tip="Refill {day.label} around its pins"
      on.click={filling.refill(@span)}
    >
      <Icon name={icons.shuffle}/>
    </button>
  </div>
}

// Trailers are too short to draw, and show as the slivers between the blocks.
pub view Column(
  zoom: Zoom,
  week: Week,
  entries: [Entry],
  span: Span,
  selected: Second?,
  on.select: Second,
) {
  <div class="column" style.--minutes={span.length() / minute}>
    for entry in listing.during(entries, span) key (entry.span().start, entry.name) {
      if entry.kind == :trailer { continue }
      part = entry.span().within(span)
      minutes = F64(part.length()) / 60.0
      room = room_in((minutes * zoom.pixels_a_minute).to_int_clamped(0, 100))
      <button
        id="slot-{part.start}"
        class="plain block {entry.kind.name} {room}"
        class.pinned={entry.is_pinned()}
        data-language={entry.language}
        style.--top={F64(part.start - span.start) / 60.0}
        style.--minutes={minutes}
        aria-label="{wording.day_and_time(week, part.start)} {entry.name}"
        title="{wording.from_and_to(week, entry.span())} {entry.name}"
        aria-pressed={selected is some(second) and part.has(second)}
        on.click={on.select(part.start)}
      >
        <Face week={week} entry={entry} part={part}/>
      </button>
    }
  </div>
}

view Face(week: Week, entry: Entry, part: Span) {
  <span class="face">
    <b>
      if entry.is_pinned() { <Icon name={icons.pin} class="pin"/> }
      {entry.name}
    </b>
    <small>
      if entry.kind == :gap {
        {wording.amount(part.length())}
      } else {
        {wording.short_time(week.time_at(entry.span().start))}
      }
      if entry.kind == :live { <i class="tag">"LIVE"</i> }
      if entry.kind == :premiere { <i class="tag">"NEW"</i> }
    </small>
  </span>
}
