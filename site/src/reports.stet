// What's known about the way out of a built house, which is all that makes one playable.
import ./design { Design }
import ./house { House }
import ./level { Level }
import ./routes { Survey, is_survey_of, survey }

// A report carries its own house, so it can't be taken for the answer about another.
pub type Report { pub readonly house: House, pub readonly survey: Survey }
  claim is_survey_of(@house, @survey)

pub fn Report.of(take house: House) -> Report {
  claim result.house == house

  Report { survey: survey(house), house }
}

pub fn Report.level(self, design: Design) -> Level? {
  claim (result is not none) == (@house == design.house and @survey is :way_out(_))
  claim if result is some(level) { level.origin == :built(design) }

  :way_out(par) = @survey else return none
  if @house == design.house { Level.built(design, par) } else { none }
}
