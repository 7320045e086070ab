// The colors that mean something: each bank has one, and so does each floor.
import shading { Rgb, cos, rgb, srgb }
import ../rules/bank { Bank }
import ../rules/car { Kind }
import ../rules/tower { Floor }

// A bank's color tells how high it goes. Expresses run from coral to gold, and locals from rose to
// mint, so that the weave is in harmony whatever is built.
const express_ramp = [
  srgb(0xff5040), srgb(0xff6a45), srgb(0xffa030), srgb(0xffd860), srgb(0xfff0b0),
]

const local_ramp = [srgb(0xff4f9a), srgb(0xb765ff), srgb(0x5580ff), srgb(0x22c8f0), srgb(0x62f5b8)]

pub fn bank_color(kind: Kind, top: Floor) -> Rgb {
  ramp = if kind == :express { express_ramp } else { local_ramp }
  lower = min(top / 50, 3)
  ramp[lower].mix(ramp[lower + 1], F32(top - lower * 50) / 50)
}

pub fn color_of(bank: Bank) -> Rgb { bank_color(bank.kind, bank.footprint.top) }

// People wear the color of the floor that they work on. The colors go round the rainbow every
// 24 floors, so a well-sorted local is a car full of one color.
pub fn floor_color(level: F32) -> Rgb {
  angle = level / 24 * 6.2832
  wheel = rgb(cos(angle), cos(angle - 2.094), cos(angle + 2.094)) * 0.39 + 0.61
  wheel * wheel
}
