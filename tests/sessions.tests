// Sessions of jumbled touches, changes and slow frames. referee.tests checks each of their steps.
import random
import swipe { Settings }
import ./generators { likely_step, odd_settings, odd_steps, one_of, with_changes, with_selecting }
import ./referee { played }
import ./steps { Across, Step }

test "no session breaks a rule" (steps: List<Step>, settings: Settings) {
  expect played(steps).owed.is_empty() and played(steps, settings).owed.is_empty()
}

test "no long session breaks a rule" {
  var rng = random.new(each(1..=4)), x: Across = 0
  referee = played(List.filled_by(60_000, _ => likely_step(edit rng, edit x)))
  expect referee.delivered >= 20 and referee.undone >= 20
}

test "no session breaks a rule, with odd settings and rows" {
  var rng = random.new(each(1..=4))
  referees = List.filled_by(100, _ => {
    settings = odd_settings(edit rng)
    played(odd_steps(edit rng, 1000), settings)
  })

  expect referees.sum(referee => referee.undone) >= 20
  expect referees.sum(referee => referee.taps_run) >= 10
  expect referees.sum(referee => referee.destructive_swipes) >= 20
}

test "no session breaks a rule while rows are selected" {
  var rng = random.new(each(1..=4)), x: Across = 0
  steps = List.filled_by(30_000, _ => likely_step(edit rng, edit x))
  referee = played(with_selecting(edit rng, steps), Settings { long_press: 150ms })
  expect referee.delivered >= 20 and referee.long_presses >= 20 and referee.group_touches >= 10
}

test "no session breaks a rule while rows are selected, with odd settings and rows" {
  var rng = random.new(each(1..=4))
  referees = List.filled_by(50, _ => {
    var settings = odd_settings(edit rng)
    if rng.below(4) > 0 { settings.long_press = one_of(edit rng, [1, 100, 500]) * 1ms }
    steps = odd_steps(edit rng, 1000)
    played(with_selecting(edit rng, steps), settings)
  })

  expect referees.sum(referee => referee.delivered) >= 20
}

test "no session breaks a rule while actions keep changing" {
  var rng = random.new(each(1..=4))
  referees = List.filled_by(40, round => {
    settings = if round % 4 == 0 { odd_settings(edit rng) } else { Settings { long_press: 400ms } }
    steps = odd_steps(edit rng, 1000)
    selecting = if round % 3 == 0 { with_selecting(edit rng, steps) } else { steps }
    played(with_changes(edit rng, selecting), settings)
  })

  expect referees.sum(referee => referee.changed_runs) >= 50
}
