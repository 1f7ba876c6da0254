// How a climb and its moves are sent, in a report, a replay or a forerun.
import json { Json }
import ./moves { Climber, Limb, Step }
import ./report { Climb }
import ./rock { Hold, Stance }

// Moves are numbered from 1.
pub data MoveView {
  number: Int,
  limb: Limb,
  from: Hold,
  to: Hold,
  strain: Int,
  rests: Bool,
  fatigue: Int,
  stance: Stance,
}

pub data ReplayView is Json {
  route: Text,
  climber: Climber,
  is_ascent: Bool,
  start: Stance,
  moves: List<MoveView>,
}

pub fn replay_of(route_name: Str, climb: Climb, start: Stance) -> ReplayView {
  ReplayView {
    route: route_name,
    climber: climb.climber,
    is_ascent: climb.ascent is not none,
    start,
    moves: List.filled_by(climb.steps.size, at => move_view(climb, start, at)),
  }
}

pub fn move_view(climb: Climb, start: Stance, at: Size) -> MoveView {
  Step { move, stance, strain, rests, fatigue } = climb.steps[at]
  from = moves.hold_of(climb.stance_after(at, start), move.limb)
  MoveView { number: at + 1, limb: move.limb, from, to: move.to, strain, rests, fatigue, stance }
}

// The rest says what each view has to show of a saved climb, for the claims. Each takes its view
// apart, so a new field won't compile until it's listed here.

pub spec fn shows_climb(view: ReplayView, climb: Climb, start: Stance) -> Bool {
  ReplayView { route: _, climber, is_ascent, start: shown_start, moves: shown } = view
  climber == climb.climber
    and is_ascent == (climb.ascent is not none)
    and shown_start == start
    and shown.size == climb.steps.size
    and every at, move in shown { shows_move(move, climb.steps, start, at) }
}

pub spec fn shows_move(view: MoveView, steps: [Step], start: Stance, at: Int) -> Bool {
  MoveView { number, limb, from, to, strain, rests, fatigue, stance } = view
  step = steps.get(at) else return false
  before = steps.get(at - 1)?.stance else start
  number == at + 1
    and (limb, to, stance) == (step.move.limb, step.move.to, step.stance)
    and strain == step.strain
    and rests == step.rests
    and fatigue == step.fatigue
    and from == match limb {
      :left_hand => before.left_hand
      :right_hand => before.right_hand
      :left_foot => before.left_foot
      :right_foot => before.right_foot
    }
}
