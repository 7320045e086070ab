// The outcomes of the trials so far. The browser keeps them as records, which don't share the few
// megabytes that the designs have, and can be read or lost one at a time.
import codec
import json
import sha256
import storage
import ../rules/layout { Layout }
import ../rules/outcome { Outcome }
import ../rules/trial
import ./trials

live saved = storage.records<Outcome>("trials")

var known: List<Outcome> = []
pub var is_loaded = false

pub fn of(layout: Layout) -> Outcome? { @known.first_where(outcome => outcome.layout == layout) }

pub fn add(outcome: Outcome) {
  @known.push(outcome)
  @saved.set(seal(outcome), outcome)
}

// A record's key, which no longer matches if it's damaged or was worked out under other rules.
fn seal(outcome: Outcome) -> Text {
  codec.hex(sha256.sha256("{trial.edition} {json.encode(outcome)}"))
}

// The undo history has gone with the last visit, so only the layouts in the lineup can come back.
task load {
  run while not @saved.is_loading

  for key in copy @saved.unreadable { @saved.remove(key) }
  for key, outcome in copy @saved.all {
    if trials.entrants.any(entrant => entrant.layout == outcome.layout) and key == seal(outcome) {
      @known.push(outcome)
    } else {
      @saved.remove(key)
    }
  }

  @is_loaded = true
}
