// The scores and the routes that the browser keeps between visits.
import json { Json }
import storage
import ./journey { Journey }
import ./level { Level }
import ./links
import ./scores { Scores }
import ./twelve { levels }
import ./visit { Visit }

live saved_scores = storage.slot("piano-scores", Scores())

// The letters of the latest route in each house, by `Level.saved_as`.
data Routes { letters: Map<Text, Text> = Map() }
Routes is Json

// This is saved at every move, so a failure is shown in the panel and not as a notice each time.
live saved_routes = storage.slot("piano-routes", Routes {}, shows_notice: false)

pub live is_route_unsaved = @saved_routes.has_failed

pub fn best(level: Level) -> Size? { @saved_scores.value.best(level.saved_as()) }

pub fn stars(level: Level) -> Int { scores.stars(best(level) else return 0, level.par) }

pub fn record(level: Level, visit: Visit) {
  // A friend's route never earns a score.
  proved require not visit.is_from_link

  note_count = visit.journey.notes_played()
  @saved_scores.change(it => it.record(level.saved_as(), note_count))
}

// If what was kept can't be read, or breaks the rules, the house starts afresh.
pub fn kept_route(level: Level) -> Journey {
  letters = @saved_routes.value.letters.get(level.saved_as()) else ""
  links.read_route(level.house, letters) else Journey(level.house)
}

// A tab that was frozen may not have heard of another's save.
pub fn read_routes_again() { @saved_routes.read_again() }

pub fn keep_route(level: Level, visit: Visit) {
  // A friend's route never takes the place of the player's own.
  proved require not visit.is_from_link

  // Nor does an old tab's route take the place of a newer one.
  proved require not visit.is_overtaken()

  letters = links.write_route(visit.journey)
  @saved_routes.change(it => it.letters[level.saved_as()] = copy letters)
}

// The first of the twelve houses that the piano has never left.
pub fn first_unfinished() -> Level? { levels.first_where(level => best(level) is none) }

pub view Stars(count: Int) {
  <span class="stars" role="img" aria-label="{count} of {scores.most_stars} stars">
    <span class="earned">{"★".repeat(count)}</span>
    {"★".repeat(scores.most_stars - count)}
  </span>
}
