import ../fixtures { episode, plain_week, show, week_of }
import ../plan_fixtures { closed, filled, late_by, showings, with_game }
import ../regular_fixtures { routa }
import ../rules/program { Program }
import ../rules/timetable { Occurrence, Overrun }
import ./catalog { ProgramForm }
import ./relocation
import ./running_order
import ./standby
import ./weekends

// It has something in each of a plan's fields.
fn busy_plan() -> Plan {
  var plan = late_by(filled(with_game(with_game(routa(), :monday, 120), :saturday, 120)), 60)
  plan.standbys = [Overrun { occurrence: Occurrence { event: 11, day: :saturday }, minutes: 30 }]
  plan.bookings[2].is_pinned = true
  plan.targets.swedish = 1.5
  plan
}

fn refusal_of(text: Str) -> Text {
  _ = read(text) catch mistake { return mistake.message }
  "It was read."
}

fn fault_in(text: Str) -> Text {
  refusal = refusal_of(text)
  refusal.strip_prefix("That file isn't a complete plan (")?.strip_suffix(").") else refusal
}

// The busy plan's file, with one change.
fn edited(was: Str, now: Str) -> Text {
  (before, some(after)) = write(busy_plan()).cut_text(was) else panic("it isn't in the file")
  "{before}{now}{after}"
}

test "a file reads back, however an editor has spaced it" {
  file = write(busy_plan())
  spaced = each(file, json.normalize(file), "\u{feff}{json.pretty(file).replace("\n", "\r\n")}\r\n")
  expect json.encode(read(spaced)) == json.encode(busy_plan())
}

test "a file that's empty, cut short or of another kind is refused" {
  expect refusal_of(each("", " \n")) == "That file is empty."
  file = write(busy_plan())
  for size in 1..file.size by 7 {
    expect refusal_of(file.first_bytes(size)) == "That file isn't a plan, or it's been cut short."
  }

  expect ["\{}", "[]", "null"].map(fault_in)
    == [`"week": is needed`, "must be an object", "is null"]
}

test "a file that has lost a part is refused, even if that part has a default" {
  name = each(
    "week",
    "events",
    "library",
    "regulars",
    "targets",
    "bookings",
    "overruns",
    "standbys",
    "delays",
    "last_id",
  )
  var tree = json.parse(write(busy_plan())).tree()
  _ = tree.remove(name)
  expect fault_in(tree.json()) == "\"{name}\": is needed"
}

test "a part that's missing, unknown or out of range is named" {
  files = [
    edited(`,"is_pinned":true`, ""),
    edited(`"is_pinned":true`, `"is_pinned":null`),
    edited(`"swedish":1.5,`, ""),
    edited(`,"first_rerun":1`, ""),
    edited(`"week"`, `"notes":"","week"`),
    edited(`"episode"`, `"epsiode"`),
    edited(`[2,{"title"`, `[1,{"title"`),
    edited(`"length":3600`, `"length":0`),
    edited(`"showings_left":1`, `"showings_left":-1`),
    edited(`"rating":"all_ages"`, `"rating":"15"`),
    edited(`"swedish":1.5`, `"swedish":169`),
    edited("2027-01-11", "2027-01-12"),
  ]

  expect files.map(fault_in) == [
    `"bookings[2].is_pinned": is needed`,
    `"bookings[2].is_pinned": is null`,
    `"targets.swedish": is needed`,
    `"regulars[0][1].first_rerun": is needed`,
    "line 1: the name at column 2 isn't allowed here",
    `"library[0][1]": line 1: epsiode isn't allowed here. Did you mean episode?`,
    `"library[1]": appears twice`,
    `"library[0][1].length": must be 1 to 86399`,
    `"library[0][1].showings_left": must be at least 0`,
    `"library[0][1].rating": must be all_ages, seven, twelve, sixteen or eighteen`,
    `"targets.swedish": Give a number of hours from 0 to 168.`,
    `"week": breaks a rule on "monday"`,
  ]
}

// Files are kept for years. If a change to `Plan` fails this, mend the reader and leave the file.
test "a file from the first version that could export still reads" {
  file = """
    \{"week": \{"monday": "2027-01-11"},
     "events": [[2, \{"title": "Game", "kind": "live", "language": "finnish", "days": ["monday"],
       "starts": 64800, "length": 7200}]],
     "library": [[1, \{"title": "Routa", "episode": 1, "length": 3600, "genre": "drama",
       "language": "finnish", "rating": "all_ages", "licensed_from": "2027-01-01",
       "licensed_until": "2027-12-31", "showings_left": 1, "is_shown_before": false}]],
     "regulars": [[3, \{"series": "Routa", "kind": "new_episodes", "days": ["monday"],
       "starts": 72000, "first_rerun": 1}]],
     "targets": \{"finnish": 2.0, "swedish": 0.0, "sami": 0.0},
     "bookings": [\{"program": 1, "start": 54000, "is_pinned": true}],
     "overruns": [\{"occurrence": \{"event": 2, "day": "monday"}, "minutes": 60}],
     "standbys": [\{"occurrence": \{"event": 2, "day": "monday"}, "minutes": 30}],
     "delays": [\{"program": 1, "due": 50400, "starts": 54000}],
     "last_id": 3}
    """
  expect showings(read(file)) == ["Mon 21:00 new 1, pinned"]
}

// The JSON is compared since `==` ignores the library's order, which its CSV and the filler follow.
fn check_round_trip(plan: Plan) {
  var imported = Plan { week: plain_week() }
  import_into(edit imported, write(plan))
  expect imported.settle().is_empty() and json.encode(imported) == json.encode(plan)
  expect running_order.sheet(imported, plan.week.span())
    == running_order.sheet(plan, plan.week.span())
}

fn check_weekends(seed: Int) {
  for weekend in weekends.of_each_kind(seed) {
    kept = Plan { ..weekend.plan, standbys: [weekend.overrun] }
    on_air = weekend.standby().plan
    var moved = copy on_air
    _ = relocation.move_to(
      edit moved,
      week_of(if seed % 2 == 0 { "2027-03-22" } else { "2027-10-25" }),
    )
    for plan in [kept, on_air, moved, closed(on_air)] { check_round_trip(as_on_the_page(plan)) }
  }
}

// The page settles the plan after every change, and its form refuses a slot that has no days.
fn as_on_the_page(take plan: Plan) -> Plan {
  plan.regulars.retain((_, slot) => not slot.days.is_empty())
  _ = plan.settle()
  plan
}

test "a drawn week comes back the same, with a standby kept or on air, and once moved or closed" {
  set_time_limit(120s)
  for seed in 0..40 { check_weekends(seed) }
}

test "a library that's been typed in comes back the same, whatever its titles" (
  titles: List<Text>,
  showings: Int,
) {
  var plan = routa()
  for title in titles + ["routa", "Á", "a\u{301}", "\"\\\n\u{0}😀"] {
    form = ProgramForm { ..ProgramForm.of(show("", 60)), title, showings_left: "{showings}" }
    catalog.save(edit plan, none, form.program()) catch _ {}
  }

  check_round_trip(plan)
}

// The programs that she's asked about, when the file has only these.
fn asked_about(take plan: Plan, programs: [Program]) -> List<Text> {
  var other = Plan { week: plain_week() }
  for program in programs { other.add_program(program) }
  import_into(edit plan, write(other)) catch Unagreed(it) {
    return it.revisions.map(revision => revision.was.name())
  }

  []
}

test "she's asked about the programs that get rights back, known by title and episode" {
  // Episodes 1 to 3 have gone out, and have no showings left.
  plan = closed(filled(routa()))
  (fresh, used) = (episode("Routa", 2, 60), plan.library[2])
  files: List<List<Program>> = [
    [fresh],
    [Program { ..used, showings_left: 1 }],
    [Program { ..used, is_shown_before: false }],
    [Program { ..fresh, title: "ROUTA" }],
  ]

  expect files.all(file => asked_about(plan, file) == ["Routa, ep. 2"])
  expect asked_about(plan, [show("Film", 60), episode("Routa", 4, 60), used]) == []
  expect asked_about(plan, [Program { ..used, length: 1 }]) == []
}

test "an answer holds only for the values that she was shown" {
  var plan = closed(filled(routa()))
  file = write(routa())
  shown = revisions.rights_back(plan.library, routa().library)
  expect import_into(edit plan, write(routa(showings: 2)), agreed: shown) fails Unagreed { .. }
  import_into(edit plan, file, agreed: shown)
  expect plan == routa()
}

test "whichever number is edited, the file is refused or the plan can be worked on" {
  set_time_limit(120s)
  file = write(busy_plan())
  number = each(0, -1, 2, 86_399, 608_400, Int.max_value(), Int.min_value())
  var accepted = 0
  for start in 1..file.size {
    if not (file[start].is_digit() and file[start - 1] is ':' | '[') { continue }
    end = start + (file.bytes[start..].find_where(it => it is ',' | '}') else panic("it's JSON"))
    var plan = routa()
    import_into(edit plan, "{file[..start]}{number}{file[end..]}") catch _ {
      expect plan == routa()
      continue
    }

    accepted += 1
    _ = plan.settle()
    for kept in plan.standbys { _ = standby.prepare(plan, kept) }
    plan.add_program(show("Film", 60))
    check_round_trip(closed(filled(plan)))
  }

  expect accepted > 0
}
