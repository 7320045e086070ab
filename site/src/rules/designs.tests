import ./samples { with_lobby }

fn names(designs: Designs) -> List<Text> { designs.all.map(design => design.name) }

test "a name is trimmed, and refused if it's blank, too long or taken" {
  var designs = Designs()
  designs.keep(" Spine ", with_lobby(1))
  designs.keep("Étage", with_lobby(1))
  expect names(designs) == ["Spine", "Étage"]

  refusals: List<(Text, BadName)> = [
    ("spine", :taken("Spine")),
    ("e\u{301}TAGE", :taken("Étage")),
    ("RELAY ", :taken("Relay")),
    ("", :blank),
    (" \t\u{a0}", :blank),
    ("x".repeat(41), :too_long),
  ]
  for (name, reason) in refusals {
    designs.keep(name, Layout()) catch objection {
      expect objection == reason
      continue
    }

    panic("{name} was accepted")
  }
}

test "a name's length is in characters as they're seen" {
  var designs = Designs()
  character = each("x", "é", "e\u{301}", "🛗")
  designs.keep(" {character.repeat(40)} ", Layout())
  designs.keep(character, Layout())
  expect designs.keep(character.repeat(41), Layout()) fails :too_long
}

test "a name can look blank, or look like another" {
  var designs = Designs()
  for name in ["\u{200b}", "Sky  lobbies"] { designs.keep(name, Layout()) }
  expect names(designs) == ["\u{200b}", "Sky  lobbies"]
}

test "a design can be renamed to its own name in another case, but not to another's" {
  var designs = Designs()
  for name in ["One", "Two"] { designs.keep(name, Layout()) }
  expect designs.rename(copy designs.all[0], "two") fails :taken("Two")
  designs.rename(copy designs.all[0], " ONE")
  expect names(designs) == ["ONE", "Two"]
}

test "a layout is set aside under the lowest free number, unless it's on offer already" {
  var designs = Designs()
  designs.keep("YOUR DESIGN 2", with_lobby(9))
  for floor in [1, 2, 1, 9, 3] { designs.set_aside(with_lobby(floor)) }
  designs.set_aside(Blueprint.relay.layout())
  expect names(designs) == ["YOUR DESIGN 2", "Your design 1", "Your design 3", "Your design 4"]

  designs.delete(copy designs.all[2])
  designs.set_aside(with_lobby(5))
  expect names(designs) == ["YOUR DESIGN 2", "Your design 1", "Your design 4", "Your design 3"]
}

test "a design that has taken over a name isn't deleted or renamed in the old one's place" {
  var designs = Designs()
  designs.keep("Spine", with_lobby(2))
  gone = Design { name: "Spine", layout: with_lobby(1) }
  designs.delete(gone)
  designs.rename(gone, "Ribs")
  expect names(designs) == ["Spine"]
}
