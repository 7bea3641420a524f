// A made-up channel, so that the first visit has something to fill.
import random
import time { Date }
import ../rules/program { Genre, Language, Program, Rating }
import ../rules/timetable { Event, EventKind }
import ../rules/week { Day, Week, hour, minute }
import ./plan { Plan }
import ./regulars { Regular, RegularKind }
import ./targets { Targets }

type Days = daily | weekdays | weekend | only(Day)

table Fixture | title: Str | kind: EventKind | language: Language | days: Days | hour: Int
    | minute: Int | minutes: Int {
  morning      | "Aamun uutiset"           | :news | :finnish | :weekdays        | 6  | 0  | 90
  late_morning | "Aamun uutiset"           | :news | :finnish | :weekend         | 9  | 0  | 15
  noon         | "Uutiset"                 | :news | :finnish | :daily           | 12 | 0  | 10
  sami_news    | "Ođđasat"                 | :news | :sami    | :weekdays        | 15 | 0  | 15
  swedish_news | "Nyheter"                 | :news | :swedish | :daily           | 17 | 55 | 20
  six          | "Alkuillan uutiset"       | :news | :finnish | :daily           | 18 | 15 | 15
  nine         | "Pääuutiset"              | :news | :finnish | :daily           | 21 | 0  | 30
  night        | "Yön uutisikkuna"         | :feed | :other   | :daily           | 1  | 0  | 300
  czechia      | "Hockey: Finland–Czechia" | :live | :finnish | :only(:thursday) | 18 | 30 | 140
  sweden       | "Hockey: Finland–Sweden"  | :live | :finnish | :only(:saturday) | 18 | 30 | 140
  skiing       | "Skiing from Lahti"       | :live | :finnish | :only(:saturday) | 13 | 0  | 105
  biathlon     | "Skidskytte: jaktstart"   | :live | :swedish | :only(:sunday)   | 14 | 15 | 75
}

// A title with no episodes stands alone. `shown` is how many have gone out in earlier weeks, and
// `slot` is the minutes that each is made for.
table Title | title: Str | genre: Genre | language: Language | rating: Rating | slot: Int
    | episodes: Int | shown: Int {
  siili     | "Siili ja Sammal"    | :children  | :finnish | :all_ages | 10  | 12 | 8
  kerho     | "Pikkuväen kerho"    | :children  | :finnish | :all_ages | 30  | 10 | 5
  salaseura | "Ullakon salaseura"  | :children  | :finnish | :seven    | 25  | 8  | 4
  fyren     | "Lilla fyren"        | :children  | :swedish | :all_ages | 15  | 8  | 4
  miessi    | "Miessi ja ustibat"  | :children  | :sami    | :all_ages | 15  | 6  | 3
  mokki     | "Mökki kuntoon"      | :lifestyle | :finnish | :all_ages | 45  | 8  | 5
  ruis      | "Ruis ja rakkaus"    | :lifestyle | :finnish | :all_ages | 30  | 10 | 6
  jumppa    | "Taukojumppa"        | :lifestyle | :finnish | :all_ages | 5   | 8  | 8
  runo      | "Runo päivässä"      | :culture   | :finnish | :all_ages | 5   | 6  | 6
  vykort    | "Vykort från kusten" | :factual   | :swedish | :all_ages | 10  | 4  | 4
  skargard  | "Skärgårdsliv"       | :lifestyle | :swedish | :all_ages | 30  | 8  | 4
  duodji    | "Duodji"             | :lifestyle | :sami    | :all_ages | 20  | 4  | 2
  gardens   | "Northern Gardens"   | :lifestyle | :other   | :all_ages | 45  | 6  | 4
  jarvet    | "Tuhat järveä"       | :factual   | :finnish | :all_ages | 50  | 8  | 5
  arkisto   | "Arkiston aarteet"   | :factual   | :finnish | :all_ages | 20  | 10 | 10
  tiede     | "Tieteen jäljillä"   | :factual   | :finnish | :seven    | 60  | 6  | 3
  havet     | "Vårt innanhav"      | :factual   | :swedish | :all_ages | 45  | 5  | 2
  jagi      | "Gávcci jagiáiggi"   | :factual   | :sami    | :all_ages | 30  | 4  | 1
  planet    | "The Cold Planet"    | :factual   | :other   | :seven    | 55  | 6  | 3
  lava      | "Lavatanssit"        | :culture   | :finnish | :all_ages | 60  | 5  | 3
  kirja     | "Kirjahylly"         | :culture   | :finnish | :all_ages | 30  | 6  | 3
  scen      | "Bakom scenen"       | :culture   | :swedish | :all_ages | 30  | 4  | 2
  kyla      | "Kylänraitti"        | :drama     | :finnish | :seven    | 45  | 10 | 6
  routa     | "Routa"              | :drama     | :finnish | :sixteen  | 55  | 6  | 1
  paivystys | "Päivystys"          | :drama     | :finnish | :twelve   | 45  | 6  | 2
  lotsen    | "Lotsens dotter"     | :drama     | :swedish | :twelve   | 45  | 4  | 0
  harbour   | "Harbour Murders"    | :drama     | :other   | :sixteen  | 60  | 4  | 1
  sibelius  | "Sibelius-ilta"      | :culture   | :finnish | :all_ages | 85  | 0  | 0
  luohti    | "Luohti"             | :culture   | :sami    | :all_ages | 55  | 0  | 0
  lossi     | "Viimeinen lossi"    | :film      | :finnish | :twelve   | 105 | 0  | 0
  tukkijoki | "Tukkijoen kesä"     | :film      | :finnish | :all_ages | 90  | 0  | 1
  kaamos    | "Kaamosmurhat"       | :film      | :finnish | :eighteen | 95  | 0  | 0
  posti     | "Postineiti"         | :film      | :finnish | :seven    | 80  | 0  | 1
  host      | "Höst i Hangö"       | :film      | :swedish | :twelve   | 100 | 0  | 0
  nuit      | "La nuit blanche"    | :film      | :other   | :sixteen  | 115 | 0  | 0
}

table Strand  | series: Title | kind: RegularKind | days: Days       | hour: Int | minute: Int {
  village     | :kyla         | :new_episodes     | :only(:monday)   | 19        | 0
  hospital    | :paivystys    | :new_episodes     | :only(:thursday) | 21        | 30
  crime       | :routa        | :new_episodes     | :only(:sunday)   | 21        | 30
  archive     | :arkisto      | :reruns           | :weekdays        | 12        | 10
  club        | :kerho        | :reruns           | :weekend         | 9         | 15
  crime_again | :routa        | :reruns           | :only(:friday)   | 21        | 30
}

const trailers: List<(Text, Int)> = [
  ("Channel ident", 5), ("Ident: first snow", 7), ("Ident: sauna", 8), ("Ident: ferry", 11),
  ("Coming up", 13), ("Tonight", 16), ("Watch online", 20), ("Radio this week", 24),
  ("Winter sports", 30), ("New this spring", 37), ("Children's hour", 42), ("Film season", 45),
  ("Nature moment", 60),
]

pub fn plan_for(week: Week) -> Plan {
  var plan = Plan { week, targets: Targets { finnish: 80, swedish: 18, sami: 7 } }
  for fixture in Fixture.all { plan.add_event(fixture.event()) }

  var rng = random.new(1926)
  for title in Title.all {
    for number in 1..=max(title.episodes, 1) {
      // A program leaves some of its slot for the break that follows it.
      length = title.slot * minute - rng.between(20, if title.slot < 20 { 60 } else { 130 })
      plan.add_program(title.program(number, length, week))
    }
  }

  for (title, length) in trailers { plan.add_program(trailer(title, length, week)) }
  for strand in Strand.all { plan.add_regular(strand.regular()) }
  plan
}

fn Days.list(self) -> List<Day> {
  Day.all.filter(day => match self {
    :daily => true
    :weekdays => day is not (:saturday | :sunday)
    :weekend => day is :saturday | :sunday
    :only(one) => day == one
  })
}

fn Strand.regular(self) -> Regular {
  Regular {
    series: @series.title,
    kind: @kind,
    days: @days.list(),
    starts: @hour * hour + @minute * minute,
  }
}

fn Fixture.event(self) -> Event {
  days = @days.list()
  starts = @hour * hour + @minute * minute
  Event { title: @title, kind: @kind, language: @language, days, starts, length: @minutes * minute }
}

// The first and last dates of the license, in days from Monday. A few begin or end in the week.
table license_days(title: Title) -> (Int, Int) {
  :tukkijoki or :planet => (-360, 2)
  :lotsen               => (2, 180)
  :lossi                => (5, 35)
  else                  => (-90, 270)
}

fn Title.program(self, number: Int, length: Int, week: Week) -> Program {
  (from, until) = license_days(self)
  Program {
    title: @title,
    episode: if @episodes > 0 { number } else { none },
    length,
    genre: @genre,
    language: @language,
    rating: @rating,
    licensed_from: days_into(week, from),
    licensed_until: days_into(week, until),
    showings_left: @showings_of(number),
    is_shown_before: number <= @shown,
  }
}

fn Title.showings_of(self, number: Int) -> Int {
  if @genre == :film { return 1 }
  if @slot <= 10 { 4 } else if number <= @shown { 2 } else { 3 }
}

fn trailer(title: Str, length: Int, week: Week) -> Program {
  Program {
    title,
    episode: none,
    length,
    genre: :trailer,
    language: :other,
    rating: :all_ages,
    licensed_from: days_into(week, -90),
    licensed_until: days_into(week, 270),
    showings_left: 500,
    is_shown_before: true,
  }
}

fn days_into(week: Week, days: Int) -> Date {
  week.monday.plus_days(days) else panic("a week is far from the calendar's end")
}
