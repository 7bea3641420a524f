// The regular slots, in which a series comes back at the same time every week.
import ../rules/program { EpisodeNumber, Library, Program }
import ../rules/slots { Booking }
import ../rules/timetable { TimeOfDay }
import ../rules/week { Day, Week, whole_day }
import ./listing { Kind }

pub table RegularKind | label: Str     | showing: Kind {
  new_episodes        | "New episodes" | :premiere
  reruns              | "Reruns"       | :rerun
}

pub data Regular {
  series: Text,
  kind: RegularKind,
  days: List<Day>,
  starts: TimeOfDay,
  // The number that reruns start the week from. The library needn't have that episode.
  first_rerun: EpisodeNumber = 1,
}

// The regular slots, by their ids.
pub type Regulars = Map<Int, Regular>

// A standby has put a slot's episode off until later that day. The times are clock readings, so
// they hold if the plan is moved to another week.
pub data Delay { program: Int, due: Int, starts: Int } where due / whole_day == starts / whole_day

pub fn Delay.is_of(self, showing: Booking, week: Week) -> Bool {
  showing.program == @program
    and week.clock_at(showing.start) == @starts
    and week.second_at(@due) < showing.start
}

pub fn Regular.is_for(self, program: Program) -> Bool {
  program.title == @series and program.is_episode()
}

// The kinds of showing that a program's series has slots for.
pub fn kinds_for(program: Program, regulars: Regulars) -> List<Kind> {
  var kinds = List<Kind>()
  for _, regular in regulars {
    if regular.is_for(program) { kinds.push(regular.kind.showing) }
  }

  kinds
}

pub fn has_slot(program: Program, regulars: Regulars) -> Bool {
  regulars.any((_, regular) => regular.is_for(program))
}

pub fn series_in(library: Library) -> List<Text> {
  var titles = List<Text>(), seen = Set<Text>()
  for _, program in library {
    if program.is_episode() and seen.add(program.title) { titles.push(program.title) }
  }

  titles.sorted()
}

pub fn episode_numbers(library: Library, series: Str) -> List<EpisodeNumber> {
  episodes = library.values().filter(it => it.title == series and it.is_episode())
  episodes.filter_map(it => it.episode).sorted()
}

// The first episode that the library has from a number on, wrapping round at the end.
pub fn episode_from(library: Library, series: Str, number: Int) -> EpisodeNumber? {
  numbers = episode_numbers(library, series)
  numbers.first_where(it => it >= number) else numbers.first()
}
