// Works out the way out of built houses, on another thread. The answers aren't saved, so none can
// come from a link or be out of date.
import worker
import ./design { Design }
import ./house { House }
import ./level { Level }
import ./reports { Report }
import ./routes { Survey }

var reports = Map<House, Report>()

// The browser couldn't fetch the other thread's script, as when it has gone offline.
pub var has_failed = false

pub fn survey_of(design: Design) -> Survey? { @reports.get(design.house)?.survey }

// It's none unless the house is known to have a way out.
pub fn level_of(design: Design) -> Level? { (try @reports.get(design.house)).level(design) }

pub fn work_out(house: House) {
  if @reports.has(house) { return }
  @has_failed = false
  if await worker.run(() => Report.of(house)) is some(report) {
    @reports[house] = report
  } else {
    @has_failed = true
  }
}
