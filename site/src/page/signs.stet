// The floor numbers and bank letters. They're text laid over the picture, so they stay sharp.
import shading { Rgb, black, vec2 }
import ../picture/palette
import ../picture/shafts
import ../picture/space
import ../rules/bank { Bank }
import ../rules/layout { Layout }
import ../rules/tower { top_floor }
import ./camera { Camera }
import ./frame { Patch }

// These are in CSS pixels, and have to suit the font in style.css, as signs.tests checks.
const sign_height = 15.0
const character_width = 7.0
const padding = 6.0
const gap = 2.0

// A letter has its bank's color, and a floor's number has none.
data Sign { key text: Text, patch: Patch, color: Rgb? = none }

fn width_of(text: Str) -> F64 { F64(text.size) * character_width + padding }

fn signs_for(camera: Camera, layout: Layout) -> List<Sign> {
  var signs = floor_numbers(camera)

  // A short bank has the fewest places for its letter, so it chooses first.
  for bank in layout.banks.sorted_by(bank => bank.footprint.top - bank.footprint.bottom) {
    if letter_for(bank, camera, signs) is some(sign) { signs.push(sign) }
  }

  signs
}

// They run up the left wall, or up the window's edge once that wall is out of view.
fn floor_numbers(camera: Camera) -> List<Sign> {
  clearing = camera.frame.clearing()
  least_step = (sign_height + gap) / camera.pixels_per_floor()
  step = [1, 2, 5, 10, 20].first_where(floors => F64(floors) >= least_step) else 50

  var signs = List<Sign>()
  for count in 1..=top_floor / step {
    floor = count * step
    (wall, level) = (space.half_width_of(floor), -space.elevation(F32(floor) + 0.5))
    (left_wall, y) = camera.pixel_of(vec2(-wall - 1, level))
    width = width_of("{floor}")
    left = max(left_wall - width, clearing.left + gap)
    patch = Patch.around(left + width / 2.0, y, width, sign_height)
    if clearing.holds(patch) and left < camera.pixel_of(vec2(wall, level)).0 {
      signs.push(Sign { text: "{floor}", patch })
    }
  }

  signs
}

// It goes in the middle of what shows of the bank, or as near above or below that as there's room.
fn letter_for(bank: Bank, camera: Camera, others: [Sign]) -> Sign? {
  (area, clearing) = (shafts.area_of(bank.footprint), camera.frame.clearing())
  (left, top) = camera.pixel_of(area.center - area.size / 2)
  (right, bottom) = camera.pixel_of(area.center + area.size / 2)
  seen = try clearing.overlap(Patch { left, top, right, bottom })
  (x, middle) = ((seen.left + seen.right) / 2.0, (seen.top + seen.bottom) / 2.0)

  width = width_of(bank.letter())
  var offset = 0.0
  while offset == 0.0 or middle + offset + sign_height / 2.0 <= seen.bottom {
    for y in [middle - offset, middle + offset] {
      room = Patch.around(x, y, width + gap, sign_height + gap)
      if clearing.holds(room) and others.all(other => room.overlap(other.patch) is none) {
        return Sign {
          text: bank.letter(),
          patch: Patch.around(x, y, width, sign_height),
          color: palette.color_of(bank),
        }
      }
    }

    offset += sign_height + gap
  }

  none
}

pub view Signs(camera: Camera, layout: Layout) {
  <div class="signs" aria-hidden="true">
    for sign in signs_for(camera, layout) {
      color = (sign.color else black).to_srgb()
      <span
        class={if sign.color is none { "floor" } else { "letter" }}
        style.translate="{sign.patch.left.round()}px {sign.patch.top.round()}px"
        style.width="{width_of(sign.text)}px"
        style.border-color="color(srgb {color.r} {color.g} {color.b})"
      >
        {sign.text}
      </span>
    }
  </div>
}
