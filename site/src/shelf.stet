// The player's own houses. Each is saved by itself, so two tabs can't overwrite each other's.
import page
import storage
import ./codes
import ./design { Design }

// These are saved at every change, so a failure is shown on the page and not as a notice each time.
live records = storage.records<Text>("piano-houses", shows_notice: false)

pub data Entry { key id: Text, design: Design }

pub live is_loading = @records.is_loading

// The newest comes first.
pub live entries = @records.all.keys().sorted().reversed().filter_map(id => entry(id))

pub fn entry(id: Str) -> Entry? {
  Entry { id, design: try codes.read_design(try @records.all.get(id)) }
}

pub fn has(design: Design) -> Bool { @entries.any(other => other.design == design) }

// Returns its id, which no other house has. Ids sort by when they were made.
pub fn add(design: Design) -> Text {
  id = "{Clock.now().ms().zero_pad(15)}-{page.uuid()}"
  save(id, design)
  id
}

pub fn keep(design: Design) {
  if not @is_loading and not has(design) { _ = add(design) }
}

pub fn save(id: Str, design: Design) { @records.set(id, codes.write_design(design)) }

pub fn remove(id: Str) { @records.remove(id) }

pub view SaveWarning() {
  if @records.has_failed or @records.is_unavailable {
    <p class="alert warning" role="alert">"This browser isn't saving your houses."</p>
  }
}
