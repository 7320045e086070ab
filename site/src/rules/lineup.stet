// The designs that are compared, and which of them are beaten.
import ./blueprints { Blueprint }
import ./designs { Design }
import ./layout { Layout }
import ./outcome { Figures }

pub type Origin = present | blueprint | kept

pub data Entrant { origin: Origin, name: Text, layout: Layout }

// The present tower comes first, and then the rest as the Blueprints menu has them.
pub fn of(present: Layout, kept: [Design]) -> List<Entrant> {
  var entrants: List<Entrant> = [
    Entrant { origin: :present, name: "Present tower", layout: present },
  ]
  for blueprint in Blueprint.all {
    entrants.push(Entrant { origin: :blueprint, name: blueprint.title, layout: blueprint.layout() })
  }

  for design in kept {
    entrants.push(Entrant { origin: :kept, name: design.name, layout: design.layout })
  }

  entrants
}

// Its name in the middle of a sentence.
pub fn Entrant.mention(self) -> Text {
  if @origin == :present { "the present tower" } else { @name }
}

// The place in the lineup of one that beats these figures. A rival is none until its trial is over.
// The present tower is named last, since it's often just a copy of another.
pub fn victor_over(figures: Figures, rivals: [Figures?]) -> Size? {
  claim (result is none) == every rival in rivals { not (rival?.beats(figures) else false) }
  claim if result is some(place) {
    place < rivals.size and rivals[place] is some(rival) and rival.beats(figures)
  }

  var victor: Size? = none
  for place, rival in rivals {
    if not (rival?.beats(figures) else false) { continue }
    if place > 0 { return place }
    victor = place
  }

  victor
}

test "the present tower is named only if nothing else beats a design" {
  (good, poor) = (Figures { reached_desk: 9, gave_up: 0 }, Figures { reached_desk: 1, gave_up: 0 })
  expect victor_over(poor, [good, none, poor, good, good]) == 3
  expect victor_over(poor, [good, none, poor]) == 0
  expect victor_over(good, [good, none, poor, good]) is none
}
