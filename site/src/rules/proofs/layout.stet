// Lemmas to show that counting desks by floors agrees with counting them by bays.
part of layout

// How many of a bank's shafts are on this floor, and to the left of a column.
spec fn shafts_before(bank: Bank, floor: Floor, end: Int) -> Int {
  if not bank.footprint.spans(floor) { return 0 }
  max(0, min(end, bank.footprint.right + 1) - bank.footprint.left)
}

proof fn offices_on_a_floor(layout: Layout, floor: Floor) {
  claim tower.bays_of(floor, tower.columns - tower.setback(floor))
      .count(bay => layout.has_office(bay))
    == (if layout.has_offices_on(floor) {
      tower.columns
        - 2 * tower.setback(floor)
        - layout.banks.sum(bank => if bank.footprint.spans(floor) {
          bank.footprint.width()
        } else {
          0
        })
    } else {
      0
    })

  end = tower.columns - tower.setback(floor)
  offices_before(layout, floor, end)
}

proof fn offices_before(layout: Layout, floor: Floor, end: Int) {
  require tower.setback(floor) <= end <= tower.columns - tower.setback(floor)
  decreases end
  claim tower.bays_of(floor, end).count(bay => layout.has_office(bay))
    == (if layout.has_offices_on(floor) {
      end - tower.setback(floor) - layout.banks.sum(bank => shafts_before(bank, floor, end))
    } else {
      0
    })

  if end > tower.setback(floor) {
    offices_before(layout, floor, end - 1)
    one_column_more(layout.banks, Bay { floor, column: end - 1 })
  }
}

// Banks don't overlap, so a bay has one shaft at most.
proof fn one_column_more(banks: [Bank], bay: Bay) {
  require every later in 0..banks.size {
    every earlier in 0..later {
      not banks[earlier].footprint.overlaps(banks[later].footprint)
    }
  }

  claim banks.sum(bank => shafts_before(bank, bay.floor, bay.column + 1))
    == banks.sum(bank => shafts_before(bank, bay.floor, bay.column))
      + Int(banks.any(bank => bank.footprint.covers(bay)))

  if banks.size > 0 { one_column_more(banks[..banks.size - 1], bay) }
}
