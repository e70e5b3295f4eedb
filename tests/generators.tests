// Draws the steps, rows and settings of the long sessions in sessions.tests.
import random
import swipe { Settings }
import ./inbox { Verb }
import ./steps { Across, Down, Listed, Name, Offered, Shape, Step }

pub fn one_of(edit rng: random.Rng, choices: [Int]) -> Int { choices[rng.below(choices.size)] }

// Generated steps seldom add up to a whole swipe, so these are weighted to.
pub fn likely_step(edit rng: random.Rng, edit x: Across) -> Step {
  name = Name.all[rng.below(3)]
  finger = if rng.below(10) == 0 { 1 } else { 0 }
  y = if rng.below(8) == 0 { Down(rng.below(401) - 200) } else { 0 }
  if rng.below(3) == 0 { x = Across(rng.below(401) - 20) }
  match rng.below(60) {
    0..=7 => :land(name, x, finger)
    8..=23 => :move(x, y, finger)
    24..=31 => :lift(x, y, finger)
    32..=43 => :wait(rng.below(150))
    44..=46 => :miss_frames(rng.below(150))
    47 => :wait(rng.below(6000))
    48 => :slow_frame(rng.below(500))
    49 | 50 => {
      var listed = Name.all.map(each_name => if rng.below(6) == 0 {
        Listed.chat(each_name)
      } else {
        :usual(each_name)
      })

      rng.shuffle(edit listed)
      :relist(listed[rng.below(2)..])
    }
    51 => :perform(name, Verb.all[rng.below(4)])
    52 | 53 => :undo(name)
    54 | 55 => :restore(name)
    56 => :cancel(finger)
    57 => :close
    else => :collect
  }
}

// The same steps, with the caller changing the selection now and then.
pub fn with_selecting(edit rng: random.Rng, steps: [Step]) -> List<Step> {
  var mixed = List<Step>()
  for step in steps {
    name = Name.all[rng.below(3)]
    match rng.below(100) {
      0..=14 => mixed.push(:select(name))
      15..=17 => mixed.push(:deselect(name))
      18 => mixed.push(:clear_selection)
      else => {}
    }

    mixed.push(step)
  }

  mixed
}

pub fn odd_settings(edit rng: random.Rng) -> Settings {
  Settings {
    slop: one_of(edit rng, [0, 3, 10, 60]),
    flick_speed: one_of(edit rng, [1, 400, 100_000]),
    threshold_percent: one_of(edit rng, [0, 30, 50, 100]),
    hysteresis: one_of(edit rng, [1, 16, 70]),
    hold: one_of(edit rng, [1, 100, 400]) * 1ms,
    flick_time: one_of(edit rng, [0, 50, 200]) * 1ms,
    grace: one_of(edit rng, [0, 100, 5000]) * 1ms,
    animation: one_of(edit rng, [0, 1, 250, 8000]) * 1ms,
  }
}

fn odd_side(edit rng: random.Rng) -> List<Offered> {
  size = rng.below(4)
  List.filled_by(size, _ => Offered {
    verb: Verb.all[rng.below(4)],
    width: one_of(edit rng, [1, 7, 40, 72, 500]),
    needs_tap: rng.below(4) == 0,
  })
}

fn odd_shape(edit rng: random.Rng) -> Shape {
  Shape {
    width: one_of(edit rng, [1, 50, 201, 360, 1000]),
    height: one_of(edit rng, [0, 1, 60, 500]),
    left: odd_side(edit rng),
    right: odd_side(edit rng),
  }
}

fn reshape(edit rng: random.Rng, edit shape: Shape) {
  other = odd_shape(edit rng)
  match rng.below(5) {
    0 => shape.width = other.width
    1 => shape.height = other.height
    2 => shape.left = other.left
    3 => shape.right = other.right
    else => shape = other
  }
}

// Likely steps, but a row changes whenever they're listed. It takes more to run an action on such
// rows, so a landing is often followed by a held swipe, and a lift by a tap.
pub fn odd_steps(edit rng: random.Rng, count: Size) -> List<Step> {
  var shapes = Name.all.map(_ => odd_shape(edit rng))
  var steps = List<Step>(), x: Across = 0, touched = Name.a
  for _ in 0..count {
    step = likely_step(edit rng, edit x)
    if step is :relist(listed) {
      changed = rng.below(3)
      reshape(edit rng, edit shapes[changed])
      steps.push(:relist(listed.map(row => match row {
        :usual(name) | :chat(name) | :shaped(name, _) => Listed.shaped(name, shapes[Int(name)])
      })))
    } else {
      steps.push(step)
    }

    if step is :land(name, _, _) {
      touched = name
      if rng.below(2) == 0 {
        x = Across(rng.below(401) - 20)
        steps += [:move(x, 0, 0), :wait(rng.below(500))]
      }
    }

    if step is :lift(_, _, _) and rng.below(2) == 0 {
      spot = Across(one_of(edit rng, [0, 6, 7, 40, 49, 50, 161, 200, 288, 359]))
      steps += [:land(touched, spot, 0), :lift(spot, 0, 0)]
    }
  }

  steps
}

// One thing about a side changes, as it might in a sync.
fn change_side(edit rng: random.Rng, edit side: List<Offered>) {
  other = Offered { verb: Verb.all[rng.below(4)], width: 72, needs_tap: false }
  if side.is_empty() {
    side.push(other)
    return
  }

  index = rng.below(side.size)
  match rng.below(10) {
    0 | 1 => side.insert(rng.below(side.size + 1), other)
    2..=4 => _ = side.remove(index)
    5 | 6 => side[index] = other
    7 => side[index].width = one_of(edit rng, [20, 72, 150])
    8 => side[index].needs_tap = rng.below(3) == 0
    else => side.reverse()
  }
}

// The same steps, but the row that was last touched keeps having its actions changed.
pub fn with_changes(edit rng: random.Rng, steps: [Step]) -> List<Step> {
  delete = Offered { verb: :delete, width: 72, needs_tap: false }
  usual = Shape {
    width: 360,
    height: 60,
    left: [Offered { ..delete, verb: :flag }],
    right: [delete],
  }

  var shapes = Name.all.map(_ => usual), mixed = List<Step>(), touched = Name.a
  for step in steps {
    if step is :land(name, _, _) { touched = name }
    if step is not :relist(_) { mixed.push(step) }
    if rng.below(4) > 0 { continue }
    edit shape = shapes[Int(touched)]
    if rng.below(2) == 0 {
      change_side(edit rng, edit shape.left)
    } else {
      change_side(edit rng, edit shape.right)
    }

    mixed.push(:relist(Name.all.map(name => Listed.shaped(name, shapes[Int(name)]))))
  }

  mixed
}
