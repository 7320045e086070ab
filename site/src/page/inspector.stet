// The card for the selected bank, which shows how it's doing and lets it be altered.
import icons { Icon }
import ../picture/palette
import ../rules/alterations { Pattern, lowered, narrowed, raised, widened }
import ../rules/bank { Bank, Footprint }
import ./board
import ./readings
import ./words

// There's no footprint while the button is disabled.
fn reshape(number: Size, footprint: Footprint?) {
  board.make(:reshape(number, footprint else return))
}

// A dot in the bank's color.
pub view Swatch(bank: Bank) {
  color = palette.color_of(bank).to_srgb()

  <span class="swatch" style.background-color="color(srgb {color.r} {color.g} {color.b})"></span>
}

pub view Inspector(bank: Bank) {
  <section class="inspector" aria-label="Selected bank">
    <header>
      <h2><Swatch bank={bank}/>{bank.name()}</h2>
      // A tap that opens a card makes no click, so closing two in a row can look like a double
      // press.
      <button
        class="ghost icon small"
        aria-label="Close"
        data-allow-double-press=""
        on.click={board.select(none)}
      >
        <Icon name={icons.x}/>
      </button>
    </header>
    <div class="facts">
      <dl class="lines">
        <div><dt>"Stops"</dt><dd>{words.floor_list(bank.stops())}</dd></div>
        <div>
          <dt>"Rides today"</dt>
          <dd>{readings.latest.today.waits_at(bank.number).count.with_commas()}</dd>
        </div>
        <div>
          <dt>"Mean wait"</dt>
          <dd>{words.duration(readings.latest.today.waits_at(bank.number).seconds())}</dd>
        </div>
      </dl>
      if not bank.stops().any(floor => board.layout.is_lobby(floor)) {
        <p class="caution">"It stops at no lobby, so nobody can change to it."</p>
      }
    </div>
    <Cars bank={bank}/>
    if bank.has_movable_top() { <Top bank={bank}/> }
    <div class="strip patterns" role="group" aria-label="Floors to stop at">
      for pattern in Pattern.all {
        <button
          aria-pressed={pattern.is_used_by(bank, board.layout)}
          on.click={board.make(:set_pattern(bank.number, pattern))}
        >
          {pattern.title}
        </button>
      }
    </div>
    <div class="strip">
      <button on.click={board.demolish_selected()}>"Demolish {bank.name()}"</button>
    </div>
  </section>
}

view Cars(bank: Bank) {
  live fewer = narrowed(bank.footprint)
  live more = widened(bank.footprint, board.layout)

  <div class="strip cars">
    <button
      aria-label="Remove a car"
      disabled={@fewer is none}
      on.click={reshape(bank.number, @fewer)}
    >
      <Icon name={icons.minus}/>
    </button>
    <output>
      "{bank.footprint.width().with_noun("car", "cars")} of {bank.kind.capacity} people"
    </output>
    <button aria-label="Add a car" disabled={@more is none} on.click={reshape(bank.number, @more)}>
      <Icon name={icons.plus}/>
    </button>
  </div>
}

view Top(bank: Bank) {
  live lower = lowered(bank.footprint)
  live higher = raised(bank.footprint, board.layout)

  <div class="strip top">
    <button
      aria-label="Lower the top"
      data-tip="Lower the top"
      disabled={@lower is none}
      on.click={reshape(bank.number, @lower)}
    >
      <Icon name={icons.arrow_down}/>
    </button>
    <output>"Top floor {bank.footprint.top}"</output>
    <button
      aria-label="Raise the top"
      data-tip="Raise the top"
      disabled={@higher is none}
      on.click={reshape(bank.number, @higher)}
    >
      <Icon name={icons.arrow_up}/>
    </button>
  </div>
}
