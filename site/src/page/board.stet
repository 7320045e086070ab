// The drawing board: the layout that's being worked on, which the browser keeps, and its history.
import storage
import extra/undo
import widgets/toasts
import ../rules/bank { Bank }
import ../rules/blueprints { Blueprint }
import ../rules/layout { Layout }
import ./changes { Change }
import ./shelf
import ./tools { Tool }

live saved =
  storage.slot("layout", Blueprint.sky_lobbies.layout(), on.outside_change: { @history.clear() })

task report_unreadable_layout {
  run while @saved.is_unreadable

  warn("The saved tower couldn't be read, so the page has started from Sky lobbies.")
}

task report_unreadable_designs {
  run while shelf.is_unreadable

  warn("The designs that you set aside couldn't be read, so they aren't in the Blueprints menu.")
}

// It stays until it's dismissed, since it may come while nobody is looking.
fn warn(text: Str) { toasts.show(text, kind: :warning, duration: 0s) }

pub live layout = @saved.value
pub var history = undo.History<Layout>.new(max_steps: 100)
pub var tool = Tool.look

// The bank that's being inspected, as it was before the latest change, and as it is now.
var selected: Bank? = none

pub live selected_bank: Bank? = if @selected is some(bank) {
  @layout.version_of(bank)
} else {
  none
}

pub fn pick_up(next: Tool) { @tool = next }

pub fn select(number: Size?) {
  @selected = if number is some(chosen) { @layout.bank(chosen) } else { none }
}

// Makes this the layout, as one step that can be undone.
fn adopt(next: Layout) {
  if next == @layout { return }
  @selected = @selected_bank
  @history.record(@layout)
  @saved.set(next)
}

// The tools and the card both change the layout through this.
pub fn make(change: Change) {
  var next = copy @layout
  altered = change.apply(edit next)
  adopt(next)

  // An open card goes on knowing its bank as it was, so it outlasts an Undo that moves it back.
  if not change.keeps_card() { select(altered) }
}

pub fn demolish_selected() {
  if @selected_bank is some(bank) { make(:demolish(bank.number, bank.footprint)) }
}

// Replaces the whole layout. The history ends with the tab, so the present one is set aside.
pub fn start_from(next: Layout) {
  shelf.set_aside(@layout)
  @selected = none
  adopt(next)
}

pub fn step_back() {
  var earlier = copy @layout
  if @history.undo(edit earlier) { @saved.set(earlier) }
}

pub fn step_forward() {
  var later = copy @layout
  if @history.redo(edit later) { @saved.set(later) }
}
