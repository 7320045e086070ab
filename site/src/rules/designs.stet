// The layouts that the architect has kept, each under a name of its own.
import unicode
import ./blueprints { Blueprint }
import ./layout { Layout }

pub const longest_name = 40

pub data Design { key name: Text, layout: Layout }

pub type BadName = blank | too_long | taken(by: Text)

pub type Designs { pub readonly all: List<Design> = [] }
  // No two have the same name, ignoring case, and none has a blueprint's.
  claim every later in 0..@all.size {
    every earlier in 0..later { not is_same_name(@all[earlier].name, @all[later].name) }
  }
  claim every design in @all { blueprint_named(design.name) is none }
  claim every design in @all { 1 <= unicode.grapheme_count(design.name) <= 40 }

pub fn Designs.new() -> Designs { Designs {} }

fn is_same_name(one: Str, other: Str) -> Bool { unicode.name_key(one) == unicode.name_key(other) }

fn blueprint_named(name: Str) -> Blueprint? {
  Blueprint.all.first_where(blueprint => is_same_name(blueprint.title, name))
}

// Why a trimmed name can't be used. A design that's being renamed may keep its own, at `own_place`.
fn Designs.objection(self, name: Str, own_place: Int? = none) -> BadName? {
  length = unicode.grapheme_count(name)
  if length < 1 { return :blank }
  if length > longest_name { return :too_long }
  if blueprint_named(name) is some(blueprint) { return :taken(blueprint.title) }
  for place, design in @all {
    if place != own_place and is_same_name(design.name, name) { return :taken(design.name) }
  }

  none
}

spec fn is_good_name(name: Str, others: [Design]) -> Bool {
  1 <= unicode.grapheme_count(name) <= 40
    and blueprint_named(name) is none
    and others.all(other => not is_same_name(other.name, name))
}

pub fn Designs.keep(edit self, typed: Str, layout: Layout) {
  claim succeeds == is_good_name(unicode.trim(typed), old @all)
  claim if fails { identical(self, old self) }
  claim if succeeds {
    @all == old @all + [Design { name: unicode.trim(typed), layout }]
  }

  name = unicode.trim(typed)
  if @objection(name) is some(objection) { fail objection }
  @all.push(Design { name, layout })
}

// Keeps it as "Your design N", with the lowest free number.
pub fn Designs.keep_unnamed(edit self, layout: Layout) {
  claim @all.size == (old @all).size + 1 and @all[..@all.size - 1] == old @all
  claim @all[@all.size - 1].layout == layout

  taken = Set.of(@all.map(design => unicode.name_key(design.name)))
  var number = 1
  while taken.has(unicode.name_key("Your design {number}")) { number += 1 }
  @keep("Your design {number}", layout) catch _ { panic("that name is free") }
}

// Keeps a layout that's being left, unless it can be had back already.
pub fn Designs.set_aside(edit self, layout: Layout) {
  claim @offers(layout)
  claim if old @offers(layout) { identical(self, old self) }

  if not @offers(layout) { @keep_unnamed(layout) }
}

pub fn Designs.offers(self, layout: Layout) -> Bool {
  Blueprint.all.any(blueprint => blueprint.layout() == layout)
    or @all.any(design => design.layout == layout)
}

// This and `delete` do nothing if the design has gone, as it may have in another tab.
pub fn Designs.rename(edit self, renamed: Design, typed: Str) {
  claim if fails { identical(self, old self) }
  claim @all.size == (old @all).size
  claim every place, design in old @all {
    @all[place]
      == (if succeeds and design == renamed {
        Design { ..design, name: unicode.trim(typed) }
      } else {
        design
      })
  }

  place = @all.find(renamed) else return
  name = unicode.trim(typed)
  if @objection(name, place) is some(objection) { fail objection }
  @all[place].name = name
}

pub fn Designs.delete(edit self, deleted: Design) {
  claim if (old @all).find(deleted) is some(place) {
    @all == (old @all).without(place)
  } else {
    identical(self, old self)
  }

  _ = @all.remove(@all.find(deleted) else return)
}
