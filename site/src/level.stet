// A house as it's played, whether it's one of the twelve or was built by a player.
import ./changes { changed }
import ./codes
import ./design { Design }
import ./house { House }
import ./routes { is_par }

// The twelve count from 1. A copy of one is a built house, even if it has the same name.
pub type Origin = numbered(number: Int) | built(design: Design)

// `par` is the fewest notes that reach the garden, which for the twelve a test confirms by
// searching.
pub type Level {
  pub readonly key name: Text,
  pub readonly tip: Text,
  pub readonly par: Int,
  pub readonly house: House,
  pub readonly origin: Origin,
}
  claim if @origin is :built(design) {
    @name == design.name
      and @house == design.house
      and is_par(@house, @par)
      and @tip == (if design.tip == "" { "Get the piano to the garden." } else { design.tip })
  }

pub fn Level.numbered(number: Int, name: Str, tip: Str, par: Int, take house: House) -> Level {
  Level { name, tip, par, house, origin: :numbered(number) }
}

// What a built house says if it has no tip.
pub const usual_tip = "Get the piano to the garden."

pub fn Level.built(design: Design, par: Int) -> Level {
  proved require is_par(design.house, par)

  tip = if design.tip.is_empty() { usual_tip } else { design.tip }
  Level { name: design.name, tip, par, house: design.house, origin: :built(design) }
}

// What its score and its route are saved under.
pub fn Level.saved_as(self) -> Text {
  match @origin {
    :numbered(_) => @name
    :built(design) => codes.house_key(design)
  }
}

// With a new tip, a house has the same best possible, and finds the same score and route.
pub proof fn a_tip_changes_no_result(before: Level, after: Level, tip: Text) {
  require before.origin is :built(design)
    and after.origin is :built(tipped)
    and some(tipped) == (changed(design, :tip(tip)) catch _ { none })
  claim after.par == before.par
    and after.house == before.house
    and after.saved_as() == before.saved_as()
}
