// The week as seven columns, in which each slot is as tall as it is long.
import icons { Icon }
import ../planning/wording
import ../rules/week { Day, Second, hour }
import ./column { Column, Hours }
import ./desk
import ./filling
import ./moving

pub table Zoom | label: Str | pixels_a_minute: F64 {
  small        | "Overview" | 0.6
  medium       | "Closer"   | 1.2
  large        | "Closest"  | 2.8
}

pub view Grid(zoom: Zoom, selected: Second?, on.select: Second) {
  scale = zoom.pixels_a_minute

  <div class="grid" on.touchmove={if moving.is_dragging { event.prevent_default() }}>
    <div class="axis">
      <div class="head"></div>
      <Hours week={desk.week} span={desk.week.span_of(:monday)} scale={scale}/>
    </div>
    for day in Day.all {
      <section class="day" aria-label={day.label}>
        <DayHead day={day}/>
        <Lane day={day} scale={scale} selected={selected} on.select={on.select(value)}/>
      </section>
    }
  </div>
}

view Lane(day: Day, scale: F64, selected: Second?, on.select: Second) {
  <div id="lane-{day.name}" class="lane">
    <Column
      week={desk.week}
      entries={desk.entries}
      span={desk.week.span_of(day)}
      scale={scale}
      regular={desk.regular_showings}
    >
      view cover(entry, part) {
        <button
          id="slot-{part.start}"
          class="plain cover"
          class.movable={entry.booking() is not none}
          aria-label="{wording.short_day_and_time(desk.week, part.start)} {entry.name}"
          aria-pressed={selected is some(second) and part.has(second)}
          on.click={on.select(part.start)}
          on.pointerdown={if entry.booking() is some(booking) { moving.press(booking, event) }}
        ></button>
      }
    </Column>
    <moving.Ghost day={day} scale={scale}/>
  </div>
}

view DayHead(day: Day) {
  live span = desk.week.span_of(day)

  <div class="head">
    <div class="name">
      <h2>"{day.short} " <small>{wording.day_and_month(desk.week.date_of(day))}</small></h2>
      if @span.length() != 24 * hour {
        <span class="badge warning" title="The clocks change tonight">
          "{@span.length() / hour} h"
        </span>
      }
    </div>
    <button
      class="ghost icon small"
      aria-label="Refill {day.label}"
      data-tip="Refill {day.label} around its pins"
      on.click={filling.refill(@span)}
    >
      <Icon name={icons.shuffle}/>
    </button>
  </div>
}
