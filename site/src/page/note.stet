// The note beside the pointer or the marker. It has a change's price or some advice, and a floor's
// figures while the floors are colored.
import ../picture/space
import ../rules/tower { Bay }
import ./aim
import ./board
import ./floor_colors
import ./tools { advice_for }
import ./viewpoint

// A finger can't hover, so the floor that it tapped keeps its figures, until the pointer next moves
// or presses, or Escape is pressed. The marker only hides them for as long as it's out.
var pinned: Bay? = none

pub fn pin_to(bay: Bay?) { @pinned = bay }

live about_change: Text? = if aim.draft is some(change) {
  change.describe(board.layout)
} else if aim.is_drawing {
  advice_for(board.tool)
} else {
  none
}

live about_floor: Text? = if not aim.is_drawing and (aim.pointed_bay else @pinned) is some(bay) {
  floor_colors.note_for(bay.floor)
} else {
  none
}

live position = (aim.marked else @pinned).map(
  bay => viewpoint.camera.pixel_of(space.middle_of(bay))
) else aim.cursor.map(pixel => (pixel.x, pixel.y))

pub view Note() {
  if (@about_change else @about_floor) is not none and @position is some((x, y)) {
    <p class="stage-note" role="status" style.--x="{x}px" style.--y="{y}px">
      if @about_change is some(words) { <span>{words}</span> }
      if @about_floor is some(words) { <span>{words}</span> }
    </p>
  }
}
