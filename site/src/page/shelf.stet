// The designs that the browser keeps.
import format { Flat }
import json { Json }
import storage
import ../rules/designs { Design, Designs }
import ../rules/layout { Layout, SavedLayout }

// A design is saved as its layout with a name added, since they were once saved without names.
// Flat takes a record, and refuses a type that has a stand-in, so this file converts by hand.
data SavedDesign { name: Text = "", layout: Flat<SavedLayout> }

SavedDesign is Json

live saved = storage.slot("designs", List<SavedDesign>())

pub live kept = designs_in(@saved.value)
pub live is_unreadable = @saved.is_unreadable

fn designs_in(entries: [SavedDesign]) -> Designs {
  var designs = Designs()
  for entry in entries {
    layout = entry.layout.value.layout()
    designs.keep(entry.name, layout) catch _ { designs.keep_unnamed(layout) }
  }

  designs
}

fn change<E>(make_change: pure fn(edit Designs) fails E) fails E {
  @saved.change(entries => {
    var designs = designs_in(entries)
    make_change(edit designs)
    entries = designs.all.map(design => SavedDesign {
      name: design.name,
      layout: Flat(SavedLayout.of(design.layout)),
    })
  })
}

// Designs.set_aside checks too, against the newest saved designs. This check is to avoid saving at
// all, since any save would replace designs that couldn't be read, or warn that storage is full.
pub fn set_aside(layout: Layout) {
  if not @kept.offers(layout) { change((edit designs) => designs.set_aside(layout)) }
}

pub fn keep(name: Str, layout: Layout) { change((edit designs) => designs.keep(name, layout)) }

pub fn rename(design: Design, name: Str) { change((edit designs) => designs.rename(design, name)) }

pub fn delete(design: Design) { change((edit designs) => designs.delete(design)) }
