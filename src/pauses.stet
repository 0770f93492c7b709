// The pause that each player may ask for once in a game. It holds back the next turn until all who
// asked are back, or its time is up. The game says when a turn is due, and begins it afterward.
import ./command { Move }
import ./lesson { Refusal }
import ./narration
import ./post { Post, as_line }
import ./register { are_different }

const pause_beats = 120  // the longest that a pause lasts, at any pace

pub type Pauses {
  // A name keeps its seat for the whole game, so leaving and returning earns no second pause.
  pub readonly asked: Set<Text> = Set(),
  pub readonly awaited: List<Text> = [],  // whom this pause is waiting for, or the next one will
  pub readonly is_on: Bool = false,
}
  // A pause waits for somebody, and nobody is awaited without having asked.
  claim if @is_on { not @awaited.is_empty() }
  claim are_different(@awaited) and every name in @awaited { @asked.has(name) }

pub fn Pauses.new() -> Pauses { Pauses {} }

// During a pause, the only move that counts is `resume` from someone who is awaited.
pub fn Pauses.blocks(self, name: Str, move: Move) -> Bool {
  @is_on and not (move is :resume and @awaited.has(name))
}

pub fn Pauses.ask(edit self, edit post: Post, name: Str) {
  if not @asked.add(name) { return post.tell(name, narration.pause_used) }

  @awaited.push(name)
  post.tell(name, narration.pause_promised)
}

// Called when a turn is due. Nobody is told who asked.
pub fn Pauses.begin_if_asked(edit self, edit post: Post, audience: [Text]) {
  claim every reader in audience {
    if are_different(audience) and not @awaited.is_empty() {
      post.sent_to(reader)
        == (old post).sent_to(reader)
          + as_line(narration.paused)
          + if @awaited.has(reader) { as_line(narration.resume_prompt) } else { [] }
    }
  }

  if @awaited.is_empty() { return }

  @is_on = true
  post.tell_all(audience, narration.paused)
  post.tell_all(@awaited, narration.resume_prompt)
  post.alarm = :set(pause_beats)
}

// Returns true if that ends the pause.
pub fn Pauses.resume(edit self, edit post: Post, name: Str) -> Bool fails Refusal {
  if not @is_on { fail Refusal.not_now }

  is_last = @stop_waiting_for(name)
  if not is_last { post.tell(name, narration.still_away) }
  is_last
}

// Before a pause, this withdraws a request. Returns true if it ends a pause.
pub fn Pauses.stop_waiting_for(edit self, name: Str) -> Bool {
  if @is_on and @awaited.all(other => other == name) {
    @end()
    return true
  }

  @awaited.retain(other => other != name)
  false
}

// Every pause ends here, whether the last person is back or its time is up.
pub fn Pauses.end(edit self) {
  @awaited.clear()
  @is_on = false
}

// ---- What the game claims about its pauses ----

pub spec fn has_ended(before: Pauses, after: Pauses) -> Bool { before.is_on and not after.is_on }

// No seat gets two pauses. Only a first request is awaited, and none outlasts its pause.
pub spec fn gives_no_second_pause(before: Pauses, after: Pauses) -> Bool {
  (not has_ended(before, after) or after.awaited.is_empty()) and every name in before.asked {
    after.asked.has(name) and (before.awaited.has(name) or not after.awaited.has(name))
  }
}

// No pause begins, and one that's on goes on just while anyone is awaited.
spec fn goes_on_while_awaited(before: Pauses, after: Pauses) -> Bool {
  after.is_on == (before.is_on and not after.awaited.is_empty())
}

// A player's first request counts at any moment outside a pause, wherever they are, and stands
// until they resume in it.
pub spec fn follows_move(
  before: Pauses,
  after: Pauses,
  players: [Text],
  name: Str,
  move: Move,
) -> Bool {
  goes_on_while_awaited(before, after) and every other: Text {
    after.awaited.has(other)
      == if other != name or not players.has(name) {
        before.awaited.has(other)
      } else if before.is_on {
        before.awaited.has(name) and move is not :resume
      } else {
        before.awaited.has(name) or (move is :pause and not before.asked.has(name))
      }
  }
}

// Leaving withdraws a player's own request, and nobody else's.
pub spec fn follows_departure(before: Pauses, after: Pauses, players: [Text], name: Str) -> Bool {
  goes_on_while_awaited(before, after) and every other: Text {
    after.awaited.has(other)
      == (before.awaited.has(other) and not (other == name and players.has(name)))
  }
}

// A pause begins just when a turn is due and someone has asked. A request stands until then.
pub spec fn follows_alarm(before: Pauses, after: Pauses, is_turn_due: Bool) -> Bool {
  after.is_on == (is_turn_due and not before.awaited.is_empty())
    and (before.is_on or after.awaited == before.awaited)
}
