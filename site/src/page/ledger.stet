// What the layout costs in desks, how well it's doing today, and where everyone is.
import ../rules/building { Office }
import ../rules/census { Activity }
import ../rules/tower { worker_count }
import ./chart { QueueChart }
import ./readings
import ./words

table office_label(office: Office) -> Str {
  :open       => "Desks in reach"
  :stranded   => "Out of reach"
  :demolished => "Lost to shafts and lobbies"
}

table activity_label(activity: Activity) -> Str {
  :at_home      => "At home"
  :out_to_lunch => "Out to lunch"
  :walking      => "Walking"
  :waiting      => "Waiting"
  :riding       => "Riding"
  :on_stairs    => "On the stairs"
  :at_desk      => "At desks"
  :visiting     => "Visiting"
  :dining       => "In cafés"
}

pub view Ledger() {
  <div class="ledger">
    <Desks/>
    <section><Service/><QueueChart/></section>
    <Whereabouts/>
  </div>
}

view Desks() {
  <section aria-label="Desks">
    <div class="bar" aria-hidden="true">
      for office in Office.all {
        <span
          class="desks-{office.name}"
          style.width="{readings.latest.desks(office) * 100 / worker_count}%"
        ></span>
      }
    </div>
    <dl class="lines">
      for office in Office.all {
        <div class="desks-{office.name}">
          <dt>{office_label(office)}</dt>
          <dd>{readings.latest.desks(office).with_commas()}</dd>
        </div>
      }
    </dl>
  </section>
}

view Service() {
  live today = readings.latest.today

  <dl class="tiles" aria-label="Service today">
    <div><dt>"Mean wait"</dt><dd>{words.duration(@today.waits.seconds())}</dd></div>
    <div><dt>"Mean journey"</dt><dd>{words.duration(@today.journeys.seconds())}</dd></div>
    <div class.alarming={@today.gave_up > 0}>
      <dt>"Gave up"</dt><dd>{@today.gave_up.with_commas()}</dd>
    </div>
  </dl>
}

view Whereabouts() {
  live entered = readings.latest.entered
  live left = readings.latest.left

  <section aria-label="Whereabouts">
    <p class="turnstiles">
      "{@entered.with_commas()} in − {@left.with_commas()} out = "
      <strong>"{(@entered - @left).with_commas()} inside"</strong>
    </p>
    <dl class="lines paired">
      for activity in Activity.all {
        if activity.is_inside {
          <div>
            <dt>{activity_label(activity)}</dt>
            <dd>{readings.latest.people(activity).with_commas()}</dd>
          </div>
        }
      }
    </dl>
  </section>
}

// A phone has no room for the ledger, and shows this one line of it.
pub view Reach() {
  <p class="reach"><b>{readings.latest.desks(:open).with_commas()}</b>" desks in reach"</p>
}
