// The table that compares every design's trial.
import fields { Fields }
import icons { Icon }
import extra/data_table
import widgets/dialog
import ../rules/designs { Design }
import ../rules/layout { Layout }
import ../rules/lineup { Entrant }
import ./board
import ./naming { NameDialog, Naming }
import ./results
import ./shelf
import ./trials { TrialProgress }
import ./words

// `place` is in the lineup. The figures are all none until the trial is over.
data Row {
  place: Size,
  name: Text,
  beaten_by: Text?,
  reached_desk: Int?,
  gave_up: Int?,
  mean_wait: Int?,
  wait_95: Int?,
  longest_wait: Int?,
  mean_journey: Int?,
}

Row is Fields

fn rows_for(entrants: [Entrant]) -> List<Row> {
  everyones = entrants.map(entrant => results.of(entrant.layout)?.figures)
  List.filled_by(entrants.size, place => {
    (entrant, figures) = (entrants[place], everyones[place])
    victor = if figures is some(own) { lineup.victor_over(own, everyones) } else { none }
    Row {
      place,
      name: entrant.name,
      beaten_by: victor.map(other => entrants[other].mention()),
      reached_desk: figures?.reached_desk,
      gave_up: figures?.gave_up,
      mean_wait: figures?.mean_wait,
      wait_95: figures?.wait_95,
      longest_wait: figures?.longest_wait,
      mean_journey: figures?.mean_journey,
    }
  })
}

pub view Comparison(on.close) {
  task ask_for_trials {
    restart on trials.entrants

    trials.ask_for_all()
  }

  <dialog.Dialog class="comparison" aria-label="Compare designs" on.close={on.close()}>
    <h2 id="comparison-title" tabindex="-1" autofocus>"Designs on trial"</h2>
    <p class="hint">
      "A trial runs a design's first day, unseen. A design is beaten if another does at least as well on getting people to desks, giving up and mean journey, and better on one."
    </p>
    <div class="status-line">
      <TrialProgress/>
      <span role="status">
        if trials.entrants.all(entrant => results.of(entrant.layout) is not none) {
          "Every trial is over."
        }
      </span>
    </div>
    <Standings on.open={on.close()}/>
    <footer><button on.click={on.close()}>"Back to the tower"</button></footer>
  </dialog.Dialog>
}

view Standings(on.open) {
  var naming: Naming? = none
  var detailed: Entrant? = none
  live columns = [
    data_table.column("name", "Design", cell_class: "wrap"),
    data_table.column("reached_desk", "Got to a desk", width: 92, numeric: true),
    data_table.column("gave_up", "Gave up", width: 80, numeric: true),
    data_table.column("mean_wait", "Mean wait", width: 80, numeric: true),
    data_table.column("wait_95", "95% wait", width: 80, numeric: true),
    data_table.column("longest_wait", "Longest wait", width: 92, numeric: true),
    data_table.column("mean_journey", "Mean journey", width: 92, numeric: true),
    data_table.column("buttons", "Actions", width: 230, cell_class: "buttons", has_data: false),
  ]
  live rows = rows_for(trials.entrants)
  live table = data_table.table(@rows, row => "{row.place}", @columns, is_paged: false)

  <data_table.Table
    table={@table}
    label="Designs"
    class="standings in-pane pin-first"
    style.max-height="60vh"
  >
    view cell(row, field) {
      entrant = trials.entrants.get(row.place) else return
      match field {
        "name" => <div>
          <b class={entrant.origin.name}>{row.name}</b>
          if row.beaten_by is some(victor) { <small class="beaten">"Beaten by {victor}"</small> }
        </div>
        "buttons" => <Buttons
          entrant={entrant}
          on.floors={@detailed = entrant}
          on.open={on.open()}
          on.name={@naming = value}
        />
        _ if row.reached_desk is none => "…"
        "reached_desk" => "{row.reached_desk?.with_commas() else ""}"
        "gave_up" => "{row.gave_up?.with_commas() else ""}"
        "mean_wait" => "{words.duration(row.mean_wait)}"
        "wait_95" => "{words.duration(row.wait_95)}"
        "longest_wait" => "{words.duration(row.longest_wait)}"
        else => "{words.duration(row.mean_journey)}"
      }
    }
  </data_table.Table>
  if @detailed is some(entrant) {
    <dialog.Dialog class="worst-floors" aria-label="Worst floors" on.close={@detailed = none}>
      <h2>"The worst floors of {entrant.mention()}"</h2>
      <WorstFloors layout={entrant.layout}/>
      <footer><button autofocus on.click={@detailed = none}>"Back to the designs"</button></footer>
    </dialog.Dialog>
  }
  if @naming is some(naming) { <NameDialog naming={naming} on.close={@naming = none}/> }
}

action ask_to_delete(design: Design) {
  skip if running

  if await dialog.confirm(
    "Delete {design.name}?",
    detail: "This can't be undone. The tower stays as it is.",
    accept: "Delete",
    is_destructive: true,
  ) {
    shelf.delete(design)
    Window.focus("comparison-title")
  }
}

view Buttons(entrant: Entrant, on.floors, on.open, on.name: Naming) {
  live design = Design { name: entrant.name, layout: entrant.layout }

  <div class="row">
    <button
      class="small"
      aria-label="Worst floors of {entrant.mention()}"
      disabled={results.of(entrant.layout) is none}
      on.click={on.floors()}
    >
      "Worst floors"
    </button>
    if entrant.origin == :present {
      <button
        class="small primary"
        aria-label="Keep the present tower"
        on.click={on.name(:keep_present)}
      >
        "Keep"
      </button>
    } else {
      <button
        class="small"
        aria-label="Open {entrant.name}"
        on.click={
          board.start_from(entrant.layout)
          on.open()
        }
      >
        "Open"
      </button>
    }
    if entrant.origin == :kept {
      <button
        class="small icon"
        data-tip="Rename"
        aria-label="Rename {entrant.name}"
        on.click={on.name(:rename(@design))}
      >
        <Icon name={icons.pencil}/>
      </button>
      <button
        class="small icon"
        data-tip="Delete"
        aria-label="Delete {entrant.name}"
        on.click={ask_to_delete(@design)}
      >
        <Icon name={icons.trash_2}/>
      </button>
    }
  </div>
}

view WorstFloors(layout: Layout) {
  live columns = [
    data_table.column("floor", "Floor", sortable: false),
    data_table.column("gave_up", "Gave up", sortable: false),
    data_table.column("mean_journey", "Mean journey", sortable: false),
  ]
  live rows = results.of(layout)?.worst_floors()
  live table = data_table.table(@rows, row => "{row.floor}", @columns)

  <data_table.Table
    table={@table}
    label="Worst floors"
    empty="Nobody came in from any floor."
    cards={false}
  >
    view cell(row, field) {
      match field {
        "mean_journey" => "{words.duration(row.mean_journey)}"
        else => "{@table.cell_text(row, field)}"
      }
    }
  </data_table.Table>
}
