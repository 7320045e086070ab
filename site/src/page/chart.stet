// A small chart of how many people have been waiting through the day, over yesterday's.
import ../rules/agenda { hour }
import ../rules/score { sample_seconds }
import ./readings

const first_sample = 6 * hour / sample_seconds
const last_sample = 20 * hour / sample_seconds
const width = last_sample - first_sample
const height = 40

// The corners of the area under a day's samples, as SVG lists them.
fn outline(samples: [Int], tallest: Int) -> Text {
  shown = samples[min(first_sample, samples.size)..min(last_sample + 1, samples.size)]
  var points = "0,{height}"
  for x, waiting in shown {
    points.add(" {x},{(F64(height) - F64(waiting * height) / F64(tallest)).to_fixed(1)}")
  }

  "{points} {max(shown.size - 1, 0)},{height}"
}

pub view QueueChart() {
  live today = readings.latest.today.queues
  live yesterday = readings.past_days.last()?.queues else []
  live peak = @today.max() else 0
  live tallest = max(max(@peak, @yesterday.max() else 0), 1000)

  <figure class="chart">
    <figcaption><span>"Most waiting at once"</span><b>{@peak.with_commas()}</b></figcaption>
    <svg viewBox="0 0 {width} {height}" preserveAspectRatio="none" aria-hidden="true">
      <polygon class="yesterday" points={outline(@yesterday, @tallest)}/>
      <polygon class="today" points={outline(@today, @tallest)}/>
    </svg>
    <div class="hours" aria-hidden="true">
      <span>"6:00"</span><span>"13:00"</span><span>"20:00"</span>
    </div>
  </figure>
}

expect outline([], 1000) == "0,40 0,40"

expect outline(List.filled(first_sample, 9) + [0, 250, 1000], 1000)
  == "0,40 0,40.0 1,30.0 2,0.0 2,40"
