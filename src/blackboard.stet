// All that the substitute is sent before the bell. The game claims to keep to this script, which
// someone who is only listening gets too, without the lines for the one who `is_teaching`.
// Nothing here runs in the server.
import ./command { Callee, Move }
import ./lesson { Lesson, Phase, Seat, Sound, Turn, TurnCount }
import ./narration
import ./post { as_line }
import ./register { Register }
import ./scoreboard

// What the substitute may know. It has no flights and no voices, so the script can't tell of them.
pub data Blackboard {
  names: List<Text>,
  totals: List<Int>,  // at the last bell
  substitute: Seat,
  turn: Turn,
  last_turn: TurnCount,
  phase: Phase,
  is_paused: Bool,
  looks: List<Turn>,
  heard: List<Sound>,
}

// What has become of the reader's own pause.
pub type OwnPause = unused | awaited | used

pub spec fn blackboard_of(lesson: Lesson, register: Register, is_paused: Bool) -> Blackboard {
  Blackboard {
    names: register.names,
    totals: register.scores,
    substitute: lesson.substitute,
    turn: lesson.turn,
    last_turn: lesson.last_turn,
    phase: lesson.phase,
    is_paused,
    looks: lesson.looks,
    heard: lesson.heard,
  }
}

// What follows a new sound.
pub spec fn announcement(board: Blackboard, is_teaching: Bool) -> [u8] {
  sound = board.heard.last() else return []
  news = as_line(narration.describe(sound, board.names))
  if not is_teaching or board.phase is not :calling { return news }

  may_look = board.looks.size < 2 and not board.looks.has(board.turn)
  news + as_line(
    narration.substitute_prompt(board.names, board.substitute, may_look, 2 - board.looks.size)
  )
}

pub spec fn turn_opening(board: Blackboard, is_teaching: Bool) -> [u8] {
  heading = as_line(narration.turn_heading(board.turn, board.last_turn, 2 - board.looks.size))
  if is_teaching { heading + as_line(narration.listening) } else { heading }
}

pub spec fn pause_opening(own_pause: OwnPause) -> [u8] {
  news = as_line(narration.paused)
  if own_pause is :awaited { news + as_line(narration.resume_prompt) } else { news }
}

// What's sent when the time for a phase is up.
pub spec fn after_alarm(
  ended: Phase,
  board: Blackboard,
  is_teaching: Bool,
  own_pause: OwnPause,
) -> [u8] {
  news = announcement(board, is_teaching)
  match ended {
    :calling if is_teaching => as_line(narration.dithering) + news
    :answering(_) if board.is_paused => news + pause_opening(own_pause)
    :answering(_) => news + turn_opening(board, is_teaching)
    :window | :calling | :after_bell => news
  }
}

spec fn is_in_register(callee: Callee, names: [Text]) -> Bool {
  match callee {
    :named(name) => names.has(name)
    :numbered(number) => 1 <= number <= names.size
  }
}

// What's sent to the substitute, or to a listener, for a move of theirs that makes no sound and
// ends no pause.
pub spec fn reply(board: Blackboard, is_teaching: Bool, own_pause: OwnPause, move: Move) -> [u8] {
  if not is_teaching { return as_line(narration.only_listening) }
  if board.is_paused {
    is_back = move is :resume and own_pause is :awaited
    return as_line(if is_back { narration.still_away } else { narration.paused })
  }

  if move is :pause {
    return as_line(
      if own_pause is :unused { narration.pause_promised } else { narration.pause_used }
    )
  }

  if move is :call(callee) and not is_in_register(callee, board.names) {
    return as_line(narration.unknown(callee))
  }

  as_line(narration.explain(match move {
    :fly(_) | :here => :not_a_pupil
    :turn if board.looks.size == 2 => :no_looks_left
    :turn if board.phase is :calling => :already_looked
    :call(_) if board.phase is :calling => :not_a_pupil
    :turn | :call(_) | :ready | :pause | :resume | :stop => :not_now
  }))
}

// The reply to `score`.
pub spec fn score(board: Blackboard) -> Text {
  scoreboard.write_as_heard(board.names, board.totals, board.substitute, board.heard)
}
