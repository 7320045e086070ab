// What a mouse or a finger does on the stage. With a drawing tool, one finger or the main button
// draws, and a second finger or any other button pans.
import extra/gestures { Pointers }
import ./aim { Pixel }
import ./board
import ./floor_colors
import ./note
import ./viewpoint

var pointers = Pointers.new()

pub fn press(event: PointerEvent) {
  @pointers.press(event)
  aim.press_pointer(Pixel { x: event.x, y: event.y })
  note.pin_to(none)
  if board.tool != :look and event.button == 0 and @pointers.count() == 1 { aim.begin_stroke() }
}

pub fn move(event: PointerEvent) {
  aim.move_pointer(Pixel { x: event.x, y: event.y })
  note.pin_to(none)
  if @pointers.move(event) is some(motion) and not aim.is_drawing { viewpoint.follow(motion) }
}

pub fn lift(event: PointerEvent) {
  is_tap = @pointers.lift(event)
  if aim.is_drawing { aim.make_draft() }
  if is_tap and board.tool == :look and event.button == 0 { aim.inspect() }
  if is_tap and floor_colors.is_on { note.pin_to(aim.pointed_bay) }
  let_go()
}

pub fn abandon(event: PointerEvent) {
  @pointers.cancel(event)
  let_go()
}

// The close-up goes back to its subject until the pointer moves again.
fn let_go() {
  aim.end_stroke()
  aim.lose_pointer()
}
