// The scores that the browser keeps between visits.
import storage
import ./levels { Level, levels }
import ./scores { Scores }

live saved = storage.slot("piano-scores", Scores())

pub fn best(level: Level) -> Size? { @saved.value.best(level.name) }

pub fn stars(level: Level) -> Int { scores.stars(best(level) else return 0, level.par) }

pub fn record(level: Level, note_count: Size) {
  @saved.change(it => it.record(level.name, note_count))
}

// The index of the first house that the piano has never left.
pub fn first_unfinished() -> Int? { levels.find_where(level => best(level) is none) }

pub view Stars(count: Int) {
  <span class="stars" role="img" aria-label="{count} of {scores.most_stars} stars">
    <span class="earned">{"★".repeat(count)}</span>
    {"★".repeat(scores.most_stars - count)}
  </span>
}
