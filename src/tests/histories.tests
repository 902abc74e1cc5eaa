// Compares the server with model.tests after each step of whole histories.
import keys { KeyChecks }
import server/scenarios
import ../main { with_server }
import ./model { Action, Model }
import ./scenes { open_office }

with scenarios
with Keys, KeyChecks = scenes.server_keys()

type Actions = List<Action> where it.size <= 12

// Comparing only duplicates, holds and rulings is quicker, so those histories can be longer.
type Compared = everything | duplicates

fn compare_with_model(compared: Compared, actions: [Action]) {
  with_server(() => {
    office = open_office()
    var plain = Model(office)

    // This gives the first actions some checks to reopen.
    if compared == :everything {
      for slot in 0..2 { plain.apply(office, :approve_all(slot)) }
    }

    for action in actions {
      plain.apply(office, action)
      match compared {
        :everything => plain.compare(office)
        :duplicates => plain.compare_duplicates(office)
      }
    }
  })
}

test "the server agrees with a plain model" (actions: Actions) {
  set_time_limit(5m)
  compare_with_model(:everything, actions)
}

// Each fact and each check has two histories that keep coming back to it.
test "the server agrees with the plain model over long histories" {
  set_time_limit(5m)
  compare_with_model(:everything, model.long_history(seed: each(0..24)))
}

test "the server agrees with the plain model as dates are corrected" {
  set_time_limit(5m)
  compare_with_model(:everything, model.history_of_corrections(seed: each(0..8)))
}

test "the server agrees with the plain model when only rulings connect applications" {
  set_time_limit(5m)
  compare_with_model(:everything, model.history_of_lost_matches(seed: each(0..8)))
}

test "the server finds the same duplicates as the plain model, as rejections come and go" {
  set_time_limit(5m)
  compare_with_model(:duplicates, model.history_of_duplicates(seed: each(0..12)))
}

test "the server holds and merges the same applications as the plain model, as rulings come and go" {
  set_time_limit(5m)
  compare_with_model(:duplicates, model.history_of_rulings(seed: each(0..12)))
}
