// A game from the first lesson to the last: who plays each seat, and what their moves and the alarm
// do. `audience` is everyone who is connected to the room. The rules of a pause are in
// src/pauses.stet, and those of a break in src/breaks.stet.
part game/claims, game/phases

import random { Rng }
import ./blackboard { blackboard_of }
import ./breaks { Break }
import ./command { Callee, Move }
import ./computer
import ./lesson { Lesson, Refusal, Seat, keeps_catches, keeps_schedule }
import ./narration
import ./notebook
import ./pauses { Pauses }
import ./post { AlarmRequest, Post, as_line }
import ./register { Register, are_different, can_share_a_class }
import ./scoreboard
import ./scoring
import ./timetable { Timetable }

pub type Game {
  pub readonly timetable: Timetable,
  register: Register,
  lesson: Lesson,
  // The people who are playing in this lesson or break. The computer has the other seats.
  pub readonly players: List<Text>,
  pauses: Pauses = Pauses(),
  this_break: Break = Break(),
  rng: Rng,
}
  // The lesson is for the whole register, and is taught by the one whose turn it is.
  claim @lesson.substitute == @register.in_charge and @lesson.class_size == @register.names.size

  // Every lesson keeps to the timetable that the game began with.
  claim @lesson.last_turn == @timetable.turns
  claim every method { @timetable == old @timetable }

  claim are_different(@players)
  claim every player in @players { @register.names.has(player) }

  // A pause comes before a turn's window opens.
  claim if @pauses.is_on { @lesson.phase is :window }
  claim every method { pauses.gives_no_second_pause(old @pauses, @pauses) }

  // Votes lapse when the break ends.
  claim @is_in_break() or @this_break.votes.is_empty()

  // All that the bell's scoreboard was made from stays as it is until the break ends.
  claim every method except [end_lesson] {
    if (old self).is_in_break() and @is_in_break() {
      @lesson == old @lesson and @register == old @register
    }
  }

  // Nothing that a person does changes a total, or who is in charge.
  claim every method except [ring, close_roll, end_lesson, begin_next_lesson] {
    @register == old @register
  }

  // Until the next person takes charge, the lesson is never wound back or replaced.
  claim every method {
    if @register.in_charge == old @register.in_charge {
      progress(old @lesson) <= progress(@lesson)
        and keeps_schedule(old @lesson.flights, @lesson.flights)
        and keeps_catches(old @lesson.flights, @lesson.flights)
        and old @lesson.looks.size <= @lesson.looks.size
    }
  }

  // A break that has been cut short stays so, whoever returns.
  claim every method {
    if @register.in_charge == old @register.in_charge and old @this_break.is_cut_short {
      @this_break.is_cut_short
    }
  }

pub fn Game.start(
  edit post: Post,
  audience: [Text],
  take rng: Rng,
  timetable: Timetable = Timetable {},
) -> Game {
  proved require can_share_a_class(audience)

  claim result.register.names[..audience.size] == audience
  claim every score in result.register.scores { score == 0 }
  claim result.register.in_charge == 0 and progress(result.lesson) == 0
  claim result.pauses.asked.is_empty() and not result.pauses.is_on
  claim result.timetable == timetable and post.alarm == :set(timetable.pace.window)

  register = Register.new(audience)
  lesson = next_lesson(register, timetable)
  var game = Game { timetable, register, lesson, players: copy audience, rng }
  game.begin_lesson(edit post, audience)
  game
}

fn next_lesson(register: Register, timetable: Timetable) -> Lesson {
  claim result.substitute == register.in_charge and result.class_size == register.names.size
  claim result.last_turn == timetable.turns

  Lesson.new(register.names.size, register.in_charge, timetable.turns)
}

// True from a bell until the next lesson's opening lines. Otherwise a lesson is under way. A game
// that's over stays in its last break.
pub fn Game.is_in_break(self) -> Bool {
  claim result == (@lesson.rolls.size == @lesson.last_turn)

  @lesson.phase is :after_bell
}

pub fn Game.is_over(self) -> Bool {
  claim result
    == (@lesson.rolls.size == @lesson.last_turn
      and (@lesson.substitute == @register.names.size - 1 or @is_voted_out()))

  @is_in_break() and (@register.has_everyone_taught() or @this_break.has_majority(@players))
}

// Returns true if they play at once, as someone who returns to their seat in a break does.
pub fn Game.arrive(edit self, name: Str) -> Bool {
  proved require not @players.has(name)

  claim result == (@is_in_break() and @register.names.has(name))
  claim changes_no_play(old self, self)
  claim if result {
    @players == old @players + [name] and breaks.follows_return(old @this_break, @this_break, name)
  } else {
    identical(self, old self)
  }

  if not @is_in_break() or @register.seat_of(name) is none { return false }

  @players.push(name)
  @this_break.note_return(name)
  true
}

// The computer takes over. Someone who returns under that name has the seat back at once in a
// break. In a lesson they only listen until the bell, so that the substitute can't use a second
// connection to look out of a vacant seat. `audience` no longer includes the one who is leaving.
pub fn Game.leave(edit self, edit post: Post, audience: [Text], name: Str) {
  proved require are_different(audience)

  claim changes_no_play(old self, self) and @this_break.votes == old @this_break.votes
  claim post.letters == old post.letters or ends_the_pause(old self, self) or @is_voted_out()
  claim every player: Text {
    @players.has(player) == ((old @players).has(player) and player != name)
  }

  // If it ends a pause, the substitute is sent just what's in the script.
  claim every reader in audience {
    if ends_the_pause(old self, self) and @faces_blackboard(reader) {
      post.sent_to(reader)
        == (old post).sent_to(reader) + blackboard.turn_opening(@board(), @players.has(reader))
    }
  }

  claim pauses.follows_departure(old @pauses, @pauses, old @players, name)
  claim never_puts_off_the_alarm(old self, self, old post.alarm, post.alarm)

  if not @players.has(name) { return }

  @players.retain(player => player != name)
  if @pauses.stop_waiting_for(name) { @begin_turn(edit post, audience) }
  if @is_in_break() {
    @this_break.note_departure(edit post, audience, @players, name)
  }
}

fn Game.seat_played_by(self, name: Str) -> Seat? {
  if @players.has(name) { @register.seat_of(name) } else { none }
}

fn Game.is_computer(self, seat: Seat) -> Bool { not @players.has(@register.names[seat]) }

pub fn Game.play(edit self, edit post: Post, audience: [Text], name: Str, move: Move) {
  proved require are_different(audience)

  // Until the bell, the substitute is sent just what's in the script.
  claim every reader in audience {
    if not @is_in_break() and @faces_blackboard(reader) {
      post.sent_to(reader)
        == (old post).sent_to(reader) + script_for_move(old self, self, name, move, reader)
    }
  }

  claim acts_only_for_the_mover(old self, self, name, move)
  claim counts_a_pupils_move(old self, self, name, move)
  claim counts_the_substitutes_move(old self, self, name, move)
  claim is_silent_unless_teaching(old self, self, name)
  claim keeps_the_pause_rules(old self, self, name, move)
  claim keeps_the_voting_rules(old self, self, name, move)
  claim never_puts_off_the_alarm(old self, self, old post.alarm, post.alarm)

  seat = @seat_played_by(name) else return post.tell(name, narration.only_listening)
  if @pauses.blocks(name, move) { return post.tell(name, narration.paused) }
  if move is :call(_) | :turn and seat != @lesson.substitute {
    return post.tell(name, narration.only_the_substitute)
  }

  {
    match move {
      :fly(length) => {
        @lesson.fly(seat, length)
        post.tell(name, narration.take_off(length))
      }
      :here => {
        @lesson.answer(seat)
        post.tell(name, narration.answered)
      }
      :call(called) => {
        pupil =
          @register.seat_of_callee(called) else return post.tell(name, narration.unknown(called))
        @call(edit post, audience, pupil)
      }
      :turn => @turn_around(edit post, audience)
      :pause => @pauses.ask(edit post, name)
      :resume => if @pauses.resume(edit post, name) { @begin_turn(edit post, audience) }
      :ready | :stop if not @is_in_break() => fail Refusal.not_now
      :ready => @this_break.finish_reading(edit post, @players, name)
      :stop => @this_break.vote(edit post, audience, @players, name)
    }
  } catch refusal {
    post.tell(name, narration.explain(refusal))
  }
}

// Ends the current phase or pause, whose time is up.
pub fn Game.ring(edit self, edit post: Post, audience: [Text]) {
  require not @is_over()
  proved require are_different(audience)

  // Until the bell, the substitute is sent just what's in the script.
  claim every reader in audience {
    if not (old self).is_in_break() and not @is_in_break() and @faces_blackboard(reader) {
      post.sent_to(reader) == (old post).sent_to(reader) + script_for_alarm(old self, self, reader)
    }
  }

  claim sets_the_next_alarm(self, post.alarm)
  claim moves_the_game_on(old self, self)
  claim pays_only_at_the_bell(old self, self)
  claim pauses.follows_alarm(old @pauses, @pauses, makes_a_turn_due(old self, self))
  claim (old @register.names).is_prefix_of(@register.names)

  // Each break begins with no votes.
  claim @this_break.votes.is_empty()

  // Everyone with a seat takes it at the bell and as a lesson begins, and nobody does in between.
  claim @players
    == if (old self).is_in_break() or @is_in_break() {
      @register.seated_among(audience)
    } else {
      old @players
    }

  {
    match @lesson.phase {
      :window if @pauses.is_on => {
        @pauses.end()
        @begin_turn(edit post, audience)
      }
      :window => @close_window(edit post, audience)
      :calling => @act_for_substitute(edit post, audience)
      :answering(called) => @close_roll(edit post, audience, called)
      :after_bell => @begin_next_lesson(edit post, audience)
    }
  } catch _ {
    panic("the computer only makes legal moves")
  }
}

// The reply to `score`. The full running score would show the substitute who answered and who flew.
pub fn Game.score_for(self, name: Str) -> Text {
  // Until the bell, the substitute is sent just what's in the script.
  claim if not @is_in_break() and @faces_blackboard(name) {
    result == blackboard.score(@board())
  } else {
    result == @scoreboard()
  }

  is_pupil = @seat_played_by(name) is some(seat) and @lesson.is_pupil(seat)
  if not @is_in_break() and not is_pupil {
    scoreboard.write_as_heard(@register.names, @register.scores, @lesson.substitute, @lesson.heard)
  } else {
    @scoreboard()
  }
}

fn Game.scoreboard(self) -> Text {
  scoreboard.write(List.filled_by(@lesson.class_size, seat => @standing(seat)))
}

fn Game.standing(self, seat: Seat) -> scoreboard.Row {
  unawarded = if @is_in_break() { 0 } else { scoring.points(@lesson, seat) }
  scoreboard.Row {
    name: @register.names[seat],
    flying: scoring.flying_points(@lesson, seat),
    answering: scoring.answering_points(@lesson, seat),
    catching: scoring.catching_points(@lesson, seat),
    total: @register.scores[seat] + unawarded,
  }
}
