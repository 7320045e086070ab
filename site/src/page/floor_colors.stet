// The switch that colors the floors by the present tower's trial, and the key to those colors.
import ../picture/tints { Tint }
import ../rules/outcome { Outcome }
import ../rules/tower { Floor, street }
import ./board
import ./results
import ./words

pub var is_on = false

// It's none from a change to the tower until its trial is over.
live outcome: Outcome? = if @is_on { results.of(board.layout) } else { none }

pub live shown: List<Tint> = @outcome?.floors.map(floor => Tint.of(floor)) else []

// What to tell someone who points at a floor.
pub fn note_for(floor: Floor) -> Text? {
  if not @is_on or floor == street { return none }
  tried = @outcome else return "Floor {floor}: still on trial"
  figures = tried.floor(floor) else return "Floor {floor}: nobody came in"
  "Floor {floor}: mean journey {words.duration(figures.mean_journey)}, and {figures.gave_up} gave up"
}

pub view ColorSwitch() {
  <label class="color-switch">
    <input type="checkbox" role="switch" checked={edit @is_on}/>
    "Color floors"
  </label>
}

pub view ColorKey() {
  if @is_on {
    <div class="color-key" role="group" aria-label="Key to the floors' colors">
      <span>"Mean journey, in minutes"</span>
      <ol>
        for band in tints.scale {
          color = band.color.to_srgb()
          <li style.border-color="color(srgb {color.r} {color.g} {color.b})">"{band.minutes}"</li>
        }
      </ol>
      <span class="gave-up">"People gave up"</span>
    </div>
  }
}
