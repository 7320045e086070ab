// The colors that mean something: each bank has one, and so does each floor.
import shading { Rgb, cos, rgb }
import ../rules/bank { Bank }

// Expresses are hot colors, and locals are cool ones.
const express_colors: [u32; _] = [0xffb01f, 0xff4f7b, 0xff7434, 0xf060e8]
const local_colors: [u32; _] = [0x8f7bff, 0x2fd8f5, 0x4f93ff, 0x3df0b0, 0xa5ee55]

// The color as CSS writes it.
pub fn hex_of(bank: Bank) -> u32 {
  match bank.kind {
    :express => express_colors[bank.number % express_colors.size]
    :local => local_colors[bank.number % local_colors.size]
  }
}

pub fn color_of(bank: Bank) -> Rgb { shading.srgb(hex_of(bank)) }

// People wear the color of the floor that they're going to. The colors go round the rainbow every
// 24 floors, so a well-sorted local is a car full of one color.
pub fn floor_color(level: F32) -> Rgb {
  angle = level / 24 * 6.2832
  wheel = rgb(cos(angle), cos(angle - 2.094), cos(angle + 2.094)) * 0.45 + 0.55
  wheel * wheel
}
