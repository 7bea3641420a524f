// Dragging a program to another time in the grid.
import page
import extra/sortable/dragging
import widgets/toasts
import ../planning/edits { Spot }
import ../planning/reasons
import ../planning/wording
import ../rules/slots { Booking }
import ../rules/week { Day, Second, minute }
import ./desk
import ./placing

const step = 5 * minute

data Press { booking: Booking, x: F64, y: F64 }

// `grip` is the second of the week that was under the pointer when it was pressed.
data Held { booking: Booking, grip: Int }

var held: Held? = none

// Where the program would start if it were let go now.
var aim: Second? = none

live drag = dragging.drag<Press>(
  on.lift: lift(value),
  on.follow: follow(),
  on.drop: drop(),
  on.cancel: let_go(),
)

pub live is_dragging = @held is not none

task cancel_at_escape {
  run while @is_dragging

  await Window.wait_for_key("Escape")
  @drag.stop()
  let_go()
}

pub fn press(booking: Booking, event: PointerEvent) {
  @drag.begin(Press { booking, x: event.client_x, y: event.client_y }, event.handle)
}

fn lift(pressed: Press) {
  grip = second_under(pressed.x, pressed.y) else return
  @held = Held { booking: pressed.booking, grip }
  follow()
}

fn follow() {
  Held { booking, grip } = @held else return
  @aim = second_under(@drag.pointer.x, @drag.pointer.y).map(second => {
    nearest = (booking.start + second - grip + step / 2).floor_div(step) * step
    nearest.clamp(0, desk.week.length() - step)
  })
}

fn drop() {
  (booking, start) = (@held?.booking, copy @aim)
  let_go()

  // The booking may have gone during the drag, as by Undo.
  if booking is some(moved) and start is some(second) and desk.plan.bookings.has(moved) {
    if placing.try_placing(moved.program, second, moved.start) is some(why) { toasts.show(why) }
  }
}

fn let_go() { (@held, @aim) = (none, none) }

// Returns none outside the days' columns.
fn second_under(x: F64, y: F64) -> Int? {
  for day in Day.all {
    box = page.rect("#lane-{day.name}") else continue
    if not (box.x - 2.0 <= x <= box.x + box.width + 2.0 and box.y <= y < box.y + box.height) {
      continue
    }

    span = desk.week.span_of(day)
    return span.start
      + ((y - box.y) / box.height * F64(span.length())).to_int_clamped(0, span.length())
  }

  none
}

// The outline of where the program would land, if that's on this day. `scale` is in pixels a
// minute.
pub view Ghost(day: Day, scale: F64) {
  span = desk.week.span_of(day)

  if @held is some(it) and @aim is some(start) and span.has(start) {
    id = it.booking.program
    program = desk.plan.library.get(id) else return
    obstacle = Spot(desk.plan, start, it.booking.start).obstacle_to(id)
    <div
      class="landing"
      class.refused={obstacle is not none}
      style.top="{F64(start - span.start) / 60.0 * scale}px"
      style.min-height="{F64(program.length) / 60.0 * scale}px"
    >
      <b>"{wording.short_time(desk.week.time_at(start))} {program.name()}"</b>
      if obstacle is some(against) {
        <small>"No: {reasons.of_obstacle(desk.plan, id, against)}"</small>
      }
    </div>
  }
}
