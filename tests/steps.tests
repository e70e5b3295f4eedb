// The steps that a session is made of. generators.tests draws them, and referee.tests plays them.
import swipe { Action, Length, Row, Width }
import ./inbox { Verb, effect_of, mail }

pub type Name = a | b | c
pub type Finger = Int where 0 <= it <= 1
pub type Across = i32 where -20 <= it <= 380
pub type Down = i32 where -200 <= it <= 200
pub type Pause = Int where 0 <= it <= 6000

pub data Offered { verb: Verb, width: Width, needs_tap: Bool }
pub data Shape { width: Width, height: Length, left: List<Offered>, right: List<Offered> }

// A chat's right side has a main action that's destructive, but isn't a removal.
pub type Listed = usual(Name) | chat(Name) | shaped(Name, Shape)

pub type Step =
  | land(Name, Across, Finger)
  | move(Across, Down, Finger)
  | lift(Across, Down, Finger)
  | cancel(Finger)
  | wait(Pause)
  | miss_frames(Pause)  // Time passes, and the list only learns that from a later call.
  | slow_frame(Pause)   // The list's clock gets ahead of the touches'.
  | relist(List<Listed>)
  | perform(Name, Verb)
  | undo(Name)
  | restore(Name)
  | select(Name)
  | deselect(Name)
  | clear_selection
  | close
  | collect
  | flush

pub fn row_of(listed: Listed) -> Row<Text, Verb> {
  match listed {
    :usual(name) => mail(name.name)
    :chat(name) => Row { ..mail(name.name), right: [Action { id: :clear, effect: :destructive }] }
    :shaped(name, shape) => Row {
      key: name.name,
      width: shape.width,
      height: shape.height,
      left: shape.left.map(action_of),
      right: shape.right.map(action_of),
    }
  }
}

fn action_of(offered: Offered) -> Action<Verb> {
  Action {
    id: offered.verb,
    effect: effect_of(offered.verb),
    width: offered.width,
    needs_tap: offered.needs_tap,
  }
}
