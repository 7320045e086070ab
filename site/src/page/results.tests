import test_tabs { BrowserTab, css, wait }
import ../rules/bank { Bank, Footprint }
import ../rules/blueprints { Blueprint }
import ../rules/samples { outcome_of, with_lobby }
import ../standings { compare, figures_of, finish_trials, names, raised_f, sky_lobbies, untried }
import ../visitor { figures, open_page }

with test_tabs

fn reload_and_compare(tab: BrowserTab) {
  tab.reload()
  wait(300ms)
  tab.click("Compare")
  wait(100ms)
}

test "results outlast a reload, and one that's damaged is worked out again, at no design's cost" {
  set_time_limit(300s)
  tab = open_page()
  tab.store(:local, "designs", json.encode([with_lobby(9)]))
  compare(tab)
  reload_and_compare(tab)
  expect figures_of(tab, "Sky lobbies") == sky_lobbies and tab.count(css("progress")) == 0

  // It's cut short, has a wrong figure, or has lost one.
  outcome = outcome_of(Blueprint.sky_lobbies.layout())
  whole = json.encode(outcome)
  damaged: List<Text> = [
    whole.first_bytes(whole.size / 2),
    whole.replace("30820", "30821"),
    whole.replace(`"mean_wait":70,`, ""),
  ]
  for text in damaged {
    tab.store_file("trials/{seal(outcome)}", text.bytes)
    reload_and_compare(tab)
    expect names(tab).filter(name => figures_of(tab, name) == untried)
      == ["Present tower", "Sky lobbies"]
    finish_trials(tab)
    expect figures_of(tab, "Sky lobbies") == sky_lobbies and names(tab)[5..] == ["Your design 1"]
  }
}

// Edition 1 listed banks in the order they were drawn, and gave them doors beyond their shafts.
test "a design that edition 1 saved still opens, and its trial is worked out again" {
  set_time_limit(300s)
  redrawn = Bank {
    number: 5,
    kind: :local,
    footprint: Footprint { left: 17, right: 20, bottom: 50, top: 76 },
    doors: bank.doors_where(_ => true),
  }

  banks = Blueprint.sky_lobbies.layout().banks.filter(other => other.number != 5) + [redrawn]
  layout = json.fill(`{"banks": ?, "sky_lobbies": [50, 100, 150]}`, banks)
  wrong = `{"reached_desk":30804,"gave_up":0,"mean_wait":69,"wait_95":289,"longest_wait":983,"mean_journey":197}`
  outcome = "\{\"layout\":{layout},\"figures\":{wrong},\"floors\":[]}"

  tab = open_page()
  tab.store(:local, "layout", layout)
  tab.store(:local, "designs", "[\{\"name\":\"Redrawn\",{layout[1..]}]")
  tab.store_file("trials/{codec.hex(sha256.sha256("1 {outcome}"))}", outcome.bytes)
  reload_and_compare(tab)
  finish_trials(tab)
  expect names(tab)[5..] == ["Redrawn"]
  expect ["Redrawn", "Present tower"].map(name => figures_of(tab, name)) == [raised_f, raised_f]

  tab.click("Open Redrawn")
  wait(300ms)
  expect figures(tab, "Desks")[0] == "30,804" and tab.is_disabled("Undo")
  expect not tab.has_text(css("body"), "couldn't be read")
}

test "a reload forgets the result for a layout that's no longer anywhere" {
  tab = open_page()
  outcomes = [Layout(), with_lobby(9)].map(layout => outcome_of(layout))
  for outcome in outcomes {
    tab.store_file("trials/{seal(outcome)}", json.encode(outcome).bytes)
  }

  tab.reload()
  wait(300ms)
  expect outcomes.map(outcome => tab.stored_file("trials/{seal(outcome)}") is none) == [false, true]
}

test "trials still finish, once each, when the browser won't save them" {
  set_time_limit(300s)
  tab = open_page()
  tab.set_storage_full(true)
  compare(tab)
  expect names(tab).count(name => figures_of(tab, name) != untried) == 5
}

// If this changes, every saved result is worked out again, so it should only change with `edition`.
test "a result has the key that edition 2 saved it under" {
  set_time_limit(120s)
  expect seal(outcome_of(Blueprint.sky_lobbies.layout()))
    == "76365a8c05ca8d522ec282b3f2b9cd1d94995de27cd685abfa4ab077f0bfb818"
}
