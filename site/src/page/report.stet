// The report: how each day has gone, and how each bank is doing today.
import fields { Fields }
import extra/data_table
import widgets/dialog
import ../rules/bank { Bank }
import ../rules/score { Score }
import ./board
import ./inspector { Swatch }
import ./ledger { Ledger }
import ./readings
import ./words

// The times are in seconds, so that they sort as numbers.
data DayRow { day: Int, reached_desk: Int, wait: Int?, journey: Int?, gave_up: Int }
DayRow is Fields

data BankRow { number: Size, name: Text, stops: Text, cars: Int, rides: Int, wait: Int? }
BankRow is Fields

fn day_row(score: Score) -> DayRow {
  DayRow {
    day: score.date + 1,
    reached_desk: score.reached_desk,
    wait: score.waits.seconds(),
    journey: score.journeys.seconds(),
    gave_up: score.gave_up,
  }
}

fn bank_row(bank: Bank, today: Score) -> BankRow {
  waits = today.waits_at(bank.number)
  BankRow {
    number: bank.number,
    name: bank.name(),
    stops: words.floor_list(bank.stops()),
    cars: bank.footprint.width(),
    rides: waits.count,
    wait: waits.seconds(),
  }
}

pub view Report(on.close) {
  <dialog.Dialog class="report" aria-label="Report" on.close={on.close()}>
    <h2 tabindex="-1" autofocus>"How the tower is doing"</h2>
    <div class="narrow-only"><Ledger/></div>
    <h3>"Day by day"</h3>
    <p class="hint">
      "A good tower gets many people to their desks, quickly. More shafts make for quicker journeys, and fewer desks."
    </p>
    <Days/>
    <h3>"The banks today"</h3>
    <Banks
      on.pick={
        board.select(value)
        on.close()
      }
    />
    <footer><button on.click={on.close()}>"Back to the tower"</button></footer>
  </dialog.Dialog>
}

view Days() {
  live columns = [
    data_table.column("day", "Day", numeric: true),
    data_table.column("reached_desk", "Got to a desk", numeric: true),
    data_table.column("wait", "Mean wait", numeric: true),
    data_table.column("journey", "Mean journey", numeric: true),
    data_table.column("gave_up", "Gave up", numeric: true),
  ]
  live rows = (readings.past_days + [readings.latest.today]).map(day_row)
  live table =
    data_table.table(@rows, row => "{row.day}", @columns, default_sort: "-day", is_paged: false)

  <data_table.Table table={@table} label="Days" class="days" style.max-height="14rem">
    view cell(row, field) {
      match field {
        "day" if row.day == @rows.size => "{row.day}, so far"
        "reached_desk" => "{row.reached_desk.with_commas()}"
        "wait" => "{words.duration(row.wait)}"
        "journey" => "{words.duration(row.journey)}"
        "gave_up" => "{row.gave_up.with_commas()}"
        else => "{@table.cell_text(row, field)}"
      }
    }
  </data_table.Table>
}

view Banks(on.pick: Size) {
  live columns = [
    data_table.column("name", "Bank"),
    data_table.column("stops", "Stops", sortable: false),
    data_table.column("cars", "Cars", numeric: true),
    data_table.column("rides", "Rides", numeric: true),
    data_table.column("wait", "Mean wait", numeric: true),
  ]
  live rows = board.layout.banks.map(bank => bank_row(bank, readings.latest.today))
  live table = data_table.table(@rows, row => row.name, @columns, is_paged: false)

  <data_table.Table
    table={@table}
    label="Banks"
    class="banks"
    empty="There are no shafts yet."
    style.max-height="50vh"
  >
    view cell(row, field) {
      match field {
        "name" => <button class="link" on.click={on.pick(row.number)}>
          if board.layout.bank(row.number) is some(bank) { <Swatch bank={bank}/> }
          {row.name}
        </button>
        "rides" => "{row.rides.with_commas()}"
        "wait" => "{words.duration(row.wait)}"
        else => "{@table.cell_text(row, field)}"
      }
    }
  </data_table.Table>
}
