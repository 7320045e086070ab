// The clock, and the buttons that pause it, speed it up and skip it ahead.
import icons { Icon }
import ../rules/agenda { day }
import ./pace { Pace, Period, Tempo, next_rush }
import ./readings
import ./words

pub var tempo = Tempo {}

// This counts the requests to go back to the first morning, which the engine carries out.
pub var replays = 0

fn replay() {
  @replays += 1
  @tempo.skip_to = 0
}

pub fn toggle_pause() {
  @tempo = Tempo { pace: @tempo.pace, is_paused: not @tempo.is_paused }
}

pub fn set_pace(pace: Pace) { @tempo = Tempo { pace } }

pub fn skip_ahead() {
  @tempo.skip_to = next_rush(max(readings.latest.now, @tempo.skip_to))
}

pub view Clock() {
  live now = readings.latest.now
  live skip_label = "Skip to {Period.at(next_rush(max(@now, @tempo.skip_to))).title.lower_ascii()}"

  <section class="clock" aria-label="Clock">
    <div class="reading">
      <strong role="timer">{words.time_of_day(@now)}</strong>
      <span>{Period.at(@now).title}<small>"Day {@now / day + 1}"</small></span>
      <button
        class="ghost icon"
        aria-label="Replay the first morning"
        data-tip="Replay the first morning"
        on.click={replay()}
      >
        <Icon name={icons.rotate_ccw}/>
      </button>
    </div>
    <div class="strip" role="group" aria-label="Speed">
      <button
        aria-label="Pause"
        aria-pressed={@tempo.is_paused}
        data-tip="Pause"
        on.click={toggle_pause()}
      >
        <Icon name={icons.pause}/>
      </button>
      for pace in Pace.all {
        <button
          aria-pressed={@tempo.pace == pace and not @tempo.is_paused}
          on.click={set_pace(pace)}
        >
          "{pace.rate}×"
        </button>
      }
      <button aria-label={@skip_label} data-tip={@skip_label} on.click={skip_ahead()}>
        <Icon name={icons.skip_forward}/>
      </button>
    </div>
  </section>
}
