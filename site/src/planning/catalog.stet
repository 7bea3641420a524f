// Changes to the library, from the texts that a form or a spreadsheet gives.
import unicode
import ../rules/program { EpisodeNumber, Genre, Language, Library, Program, Rating, Showings }
import ./plan { Plan }
import ./reading { Mistake }
import ./regulars
import ./titles { Index }
import ./wording

pub const highest_episode = 99_999

pub data ProgramForm {
  title: Text = "",
  episode: Text = "",
  length: Text = "",
  genre: Genre = :factual,
  language: Language = :finnish,
  rating: Rating = :all_ages,
  licensed_from: Text,
  licensed_until: Text,
  showings_left: Text = "1",
  is_shown_before: Bool = false,
}

pub fn ProgramForm.of(program: Program) -> ProgramForm {
  ProgramForm {
    title: program.title,
    episode: if program.episode is some(number) { "{number}" } else { "" },
    length: wording.running_time(program.length),
    genre: program.genre,
    language: program.language,
    rating: program.rating,
    licensed_from: "{program.licensed_from}",
    licensed_until: "{program.licensed_until}",
    showings_left: "{program.showings_left}",
    is_shown_before: program.is_shown_before,
  }
}

pub fn ProgramForm.program(self) -> Program {
  title = unicode.trim(@title)
  if title.is_empty() { fail Mistake("Give it a title.") }
  episode = read_episode(@episode)
  length =
    reading.running_time(@length) else fail Mistake("Write the running time as 28:30 or 1:28:30.")
  (some(licensed_from), some(licensed_until)) = (
    reading.date(@licensed_from),
    reading.date(@licensed_until),
  ) else fail Mistake("Give the license's first and last dates.")
  if licensed_until < licensed_from { fail Mistake("The license can't end before it begins.") }
  showings_left = Showings.of(@showings_left.trim().to_int() else -1)
    else fail Mistake("The showings left have to be a whole number, from 0 up.")

  Program {
    title,
    episode,
    length,
    licensed_from,
    licensed_until,
    showings_left,
    genre: @genre,
    language: @language,
    rating: @rating,
    is_shown_before: @is_shown_before,
  }
}

fn read_episode(text: Str) -> EpisodeNumber? {
  if text.is_blank() { return none }
  number = text.trim().to_int() else 0
  if not (1 <= number <= highest_episode) {
    fail Mistake("An episode's number has to be from 1 to {highest_episode}.")
  }

  number
}

// Adds a program, or else replaces the one that has the id.
pub fn save(edit plan: Plan, id: Int?, take program: Program) {
  admitted = admitted_among(Index.of(plan.library, except: id), program)
  known = id else return plan.add_program(admitted)
  was = copy plan.library.get(known)
  plan.library[known] = admitted
  follow_renaming(edit plan, known, was)
}

// The program with its title spelled as the others have it. It fails if it's one of them.
fn admitted_among(others: Index, take program: Program) -> Program {
  found = others.look_up(program)
  if found.id is not none { fail Mistake("{program.name()} is in the library already.") }
  Program { ..program, title: found.title }
}

// Once a series' last episode has taken another title, its regular slots do too.
fn follow_renaming(edit plan: Plan, id: Int, was: Program?) {
  before = was else return
  if not regulars.episode_numbers(plan.library, before.title).is_empty() { return }
  for _, edit regular in plan.regulars {
    if regular.is_for(before) { regular.series = plan.library[id].title }
  }
}

// Each program replaces the one that has its title and episode, or else is added.
pub fn merge(edit plan: Plan, take programs: List<Program>) {
  var index = Index.of(plan.library)
  for program in take programs {
    found = index.look_up(program)
    respelled = Program { ..program, title: found.title }
    match found.id {
      some(id) => plan.library[id] = respelled
      none => {
        plan.add_program(respelled)
        index.add(plan.last_id, plan.library[plan.last_id])
      }
    }
  }
}

// The ids of the other episodes of a program's series.
pub fn other_episodes(library: Library, id: Int) -> List<Int> {
  program = library.get(id) else return []
  library.keys().filter(other_id => {
    library.get(other_id) is some(other) and (other.precedes(program) or program.precedes(other))
  })
}

// Saves an episode, and gives the rest of its series the same title, genre, language and license.
pub fn save_for_series(edit plan: Plan, id: Int, program: Program) {
  var episodes: List<(Int, Program)> = [(id, program)]
  for other_id in other_episodes(plan.library, id) {
    other = plan.library.get(other_id) else panic("it was just found")
    episodes.push(
      (
        other_id,
        Program {
          ..other,
          title: program.title,
          genre: program.genre,
          language: program.language,
          licensed_from: program.licensed_from,
          licensed_until: program.licensed_until,
        },
      )
    )
  }

  was = copy plan.library.get(id)

  // The old spelling of the title mustn't be there for the new one to be matched with.
  plan.library.retain((other_id, _) => not episodes.any(it => it.0 == other_id))
  var index = Index.of(plan.library)
  for (episode_id, episode) in episodes {
    plan.library[episode_id] = admitted_among(index, episode)
    index.add(episode_id, plan.library[episode_id])
  }

  follow_renaming(edit plan, id, was)
}

pub fn delete(edit plan: Plan, id: Int) { plan.library.retain((other_id, _) => other_id != id) }

// Why a program can't be shown at all this week, if that's plain from the library.
pub fn why_off_air(plan: Plan, program: Program) -> Text? {
  if program.showings_left == 0 { return "No showings left" }
  if program.licensed_until < plan.week.monday { return "License over" }
  last_second = plan.week.length() - 1
  if program.licensed_from.day_number() > plan.week.date_number_at(last_second) {
    return "License not begun"
  }

  is_overtaken = plan.library.any((_, other) => other.is_shown_before and program.precedes(other))
  if is_overtaken and not program.is_shown_before { "A later episode is out" } else { none }
}
