// Small, crowded plans for generated tests, in which every rule comes into play.
import ../fixtures { event, show, trailer, week_of }
import ../rules/program { Language, Program, Rating }
import ../rules/week { Day, minute }
import ./plan { Plan }

type Series = routa | kaamos | single
type Season = winter | spring_forward | fall_back
type Few = Int where 0 <= it <= 4
type Length = Int where 1 <= it <= 7200

data DrawnProgram {
  series: Series,
  episode: Few,
  length: Length,
  language: Language,
  rating: Rating,
  licensed_from: Day,
  licensed_until: Day,
  showings: Few,
  is_shown_before: Bool,
}

pub data DrawnPlan { season: Season, programs: List<DrawnProgram> }

// The game is event 1, on Saturday.
pub fn DrawnPlan.plan(self) -> Plan {
  var plan = Plan {
    week: week_of(match @season {
      :winter => "2027-01-11"
      :spring_forward => "2027-03-22"
      :fall_back => "2027-10-25"
    }),
  }

  plan.add_event(event("Game", :live, [:saturday], starts: (18, 30), minutes: 140))
  plan.add_event(event("News", :news, Day.all, starts: (21, 0), minutes: 30))
  plan.add_event(event("Daytime", :feed, Day.all, starts: (6, 0), minutes: 600))
  plan.add_program(trailer("Short", 15))
  plan.add_program(Program { ..trailer("Scary", minute), rating: :sixteen, showings_left: 3 })
  for it in @programs[..min(@programs.size, 12)] {
    plan.add_program(Program {
      ..show(it.series.name, 1),
      episode: if it.series == :single { none } else { it.episode + 1 },
      length: it.length,
      language: it.language,
      rating: it.rating,
      licensed_from: plan.week.date_of(it.licensed_from),
      licensed_until: plan.week.date_of(it.licensed_until).plus_days(3) else panic("no such date"),
      showings_left: it.showings,
      is_shown_before: it.is_shown_before,
    })
  }

  plan
}
