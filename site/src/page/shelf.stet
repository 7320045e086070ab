// The designs that the browser keeps.
import format { Flat }
import json { Json }
import storage
import ../rules/designs { Design, Designs }
import ../rules/layout { Layout }

// A design is saved as its layout with a name added, since they were once saved without names.
data SavedDesign { name: Text = "", layout: Flat<Layout> }

SavedDesign is Json

live saved = storage.slot("designs", List<SavedDesign>())

pub live kept = designs_in(@saved.value)
pub live is_unreadable = @saved.is_unreadable

fn designs_in(entries: [SavedDesign]) -> Designs {
  var designs = Designs()
  for entry in entries {
    designs.keep(entry.name, entry.layout.value) catch _ {
      designs.keep_unnamed(entry.layout.value)
    }
  }

  designs
}

fn change<E>(make_change: pure fn(edit Designs) fails E) fails E {
  @saved.change(entries => {
    var designs = designs_in(entries)
    make_change(edit designs)
    entries =
      designs.all.map(design => SavedDesign { name: design.name, layout: Flat(design.layout) })
  })
}

pub fn set_aside(layout: Layout) {
  if not @kept.offers(layout) { change((edit designs) => designs.set_aside(layout)) }
}

pub fn keep(name: Str, layout: Layout) { change((edit designs) => designs.keep(name, layout)) }

pub fn rename(design: Design, name: Str) { change((edit designs) => designs.rename(design, name)) }

pub fn delete(design: Design) { change((edit designs) => designs.delete(design)) }
