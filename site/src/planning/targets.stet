// How much of the week should be in each language, and how much is.
import ../rules/program { Language }
import ../rules/week { hour }
import ./listing { Entry }

pub type Hours = Decimal(1) where 0 <= it <= 168, "Give a number of hours from 0 to 168."

// Each target is the least that the week should have.
pub data Targets { finnish: Hours = 0, swedish: Hours = 0, sami: Hours = 0 }

pub const languages: List<Language> = [:finnish, :swedish, :sami]

pub fn Targets.hours(self, language: Language) -> Hours {
  match language {
    :finnish => @finnish
    :swedish => @swedish
    :sami => @sami
    :other => 0
  }
}

pub fn Targets.set(edit self, language: Language, hours: Hours) {
  require language != :other

  match language {
    :finnish => @finnish = hours
    :swedish => @swedish = hours
    :sami => @sami = hours
    :other => {}
  }
}

pub fn Targets.seconds(self, language: Language) -> Int { @hours(language).units * hour / 10 }

// Fixed events count, and trailers don't.
pub fn airtime(entries: [Entry], language: Language) -> Int {
  entries.filter(entry => entry.language == language).sum(entry => entry.span().length())
}

pub fn Targets.shortfall(self, entries: [Entry], language: Language) -> Int {
  max(0, @seconds(language) - airtime(entries, language))
}
