// The outcomes of the trials so far.
import ../rules/layout { Layout }
import ../rules/outcome { Outcome }

var known: List<Outcome> = []

pub fn of(layout: Layout) -> Outcome? { @known.first_where(outcome => outcome.layout == layout) }

pub fn add(outcome: Outcome) { @known.push(outcome) }
