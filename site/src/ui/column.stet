// A stretch of time, drawn downward. A `scale` is in pixels a minute.
import icons { Icon }
import ../planning/listing { Entry }
import ../planning/wording
import ../rules/slots { Booking }
import ../rules/week { Span, Week, hour, minute }

// How many words a block has room for.
table room_in(pixels: Int) -> Literal {
  0..=9   => "no-line"
  10..=30 => "one-line"
  31..=48 => "two-lines"
  else    => "many-lines"
}

// The span has to start on the hour.
pub view Hours(week: Week, span: Span, scale: F64) {
  <div class="hours" style.--minute="{scale}px" aria-hidden="true">
    for i in 0..span.length() / hour {
      <span>{wording.short_time(week.time_at(span.start + i * hour))}</span>
    }
  </div>
}

// `cover` is drawn over each block, and is given the part of its entry that's inside the span.
// Trailers show only as the slivers between the blocks, unless they're pinned. With `has_b`, a
// block's times have a B in the hour that the clocks repeat. `regular` has the showings to mark as
// serving a regular slot.
pub view Column(
  week: Week,
  entries: [Entry],
  span: Span,
  scale: F64,
  has_b: Bool = false,
  regular: [Booking] = [],
  cover: view(Entry, Span),
) {
  <div class="column" style.--minute="{scale}px" style.--minutes={span.length() / minute}>
    for entry in listing.during(entries, span) key (entry.span().start, entry.name) {
      if entry.kind == :trailer and not entry.is_pinned() { continue }
      part = entry.span().within(span)
      minutes = F64(part.length()) / 60.0
      room = room_in((minutes * scale).to_int_clamped(0, 100))
      times = if has_b {
        wording.marked_from_and_to(week, entry.span())
      } else {
        wording.from_and_to(week, entry.span())
      }
      is_regular = entry.booking() is some(booking) and regular.has(booking)
      <div
        class="block {entry.kind.name} {room}"
        class.pinned={entry.is_pinned()}
        class.regular={is_regular}
        data-language={entry.language}
        style.--top={F64(part.start - span.start) / 60.0}
        style.--minutes={minutes}
        title="{times} {entry.name}"
      >
        <Face week={week} entry={entry} part={part} has_b={has_b}/>
        if is_regular {
          <span class="mark" role="img" aria-label="In its regular slot">
            <Icon name={icons.repeat}/>
          </span>
        }
        cover(entry, part)
      </div>
    }
  </div>
}

view Face(week: Week, entry: Entry, part: Span, has_b: Bool) {
  starts = wording.short_time(week.time_at(entry.span().start))

  <span class="face">
    <b>
      if entry.is_pinned() { <Icon name={icons.pin} class="pin"/> }
      {entry.name}
    </b>
    <small>
      if entry.kind == :gap {
        {wording.amount(part.length())}
      } else if has_b {
        {wording.marked(starts, week, entry.span().start)}
      } else {
        {starts}
      }
      if entry.kind == :live { <i class="tag">"LIVE"</i> }
      if entry.kind == :premiere { <i class="tag">"NEW"</i> }
    </small>
  </span>
}
