import test_tabs { BrowserTab, css, wait }
import ../rules/blueprints { Blueprint }
import ../rules/designs { with_lobby }
import ../visitor { open_without_gpu }
import ./comparison { compare, figures_of, finish_trials, names, sky_lobbies, untried }

with test_tabs

fn reload_and_compare(tab: BrowserTab) {
  tab.reload()
  wait(300ms)
  tab.click("Compare")
  wait(100ms)
}

test "results outlast a reload, and one that's damaged is worked out again, at no design's cost" {
  set_time_limit(300s)
  tab = open_without_gpu()
  tab.store(:local, "designs", json.encode([with_lobby(9)]))
  compare(tab)
  reload_and_compare(tab)
  expect figures_of(tab, "Sky lobbies") == sky_lobbies and tab.count(css("progress")) == 0

  // It's cut short, has a wrong figure, or has lost one.
  outcome = trial.outcome_of(Blueprint.sky_lobbies.layout())
  whole = json.encode(outcome)
  damaged: List<Text> = [
    whole.first_bytes(whole.size / 2),
    whole.replace("30820", "30821"),
    whole.replace(`"mean_wait":70,`, ""),
  ]
  for text in damaged {
    tab.store_file("trials/{seal(outcome)}", text.bytes)
    reload_and_compare(tab)
    expect names(tab).filter(name => figures_of(tab, name) == untried)
      == ["Present tower", "Sky lobbies"]
    finish_trials(tab)
    expect figures_of(tab, "Sky lobbies") == sky_lobbies and names(tab)[5..] == ["Your design 1"]
  }
}

test "a reload forgets the result for a layout that's no longer anywhere" {
  tab = open_without_gpu()
  outcomes = [Layout(), with_lobby(9)].map(layout => trial.outcome_of(layout))
  for outcome in outcomes {
    tab.store_file("trials/{seal(outcome)}", json.encode(outcome).bytes)
  }

  tab.reload()
  wait(300ms)
  expect outcomes.map(outcome => tab.stored_file("trials/{seal(outcome)}") is none) == [false, true]
}

test "trials still finish, once each, when the browser won't save them" {
  set_time_limit(300s)
  tab = open_without_gpu()
  tab.set_storage_full(true)
  compare(tab)
  expect names(tab).count(name => figures_of(tab, name) != untried) == 5
}
