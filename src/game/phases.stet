// How the game runs a lesson, from its opening lines to its bell. As each phase ends, the computer
// plays its seats, everyone is told what they may know, and the next alarm is set.
part of game

// Ends a break. Latecomers join the register, and the next seat takes charge.
fn Game.begin_next_lesson(edit self, edit post: Post, audience: [Text]) {
  proved require @is_in_break() and are_different(audience)

  @register.hand_over()
  for name in audience { @register.admit(name) }
  @players = @register.seated_among(audience)
  @lesson = next_lesson(@register, @timetable)
  @this_break = Break()
  @begin_lesson(edit post, audience)
}

fn Game.begin_lesson(edit self, edit post: Post, audience: [Text]) {
  proved require @lesson.phase is :window and not @pauses.is_on

  opening = narration.lesson_opening(@register.names, @lesson.substitute, @lesson.pupils())
  post.tell_all(audience, opening)
  @begin_turn_or_pause(edit post, audience)
}

fn Game.begin_turn_or_pause(edit self, edit post: Post, audience: [Text]) {
  proved require @lesson.phase is :window and not @pauses.is_on

  claim identical(self, Game { ..old self, pauses: @pauses })
  claim identical(@pauses.asked, old @pauses.asked)
    and pauses.follows_alarm(old @pauses, @pauses, true)
  claim post.alarm == :set(if @pauses.is_on { 120 } else { @timetable.pace.window })
  claim every reader in audience {
    if are_different(audience) and @faces_blackboard(reader) {
      post.sent_to(reader)
        == (old post).sent_to(reader)
          + if @pauses.is_on {
            blackboard.pause_opening(@own_pause(reader))
          } else {
            blackboard.turn_opening(@board(), @players.has(reader))
          }
    }
  }

  @pauses.begin_if_asked(edit post, audience)
  if not @pauses.is_on { @begin_turn(edit post, audience) }
}

fn Game.begin_turn(self, edit post: Post, audience: [Text]) {
  claim post.alarm == :set(@timetable.pace.window)
  claim every reader in audience {
    if are_different(audience) and @faces_blackboard(reader) {
      post.sent_to(reader)
        == (old post).sent_to(reader) + blackboard.turn_opening(@board(), @players.has(reader))
    }
  }

  post.tell_all(
    audience,
    narration.turn_heading(@lesson.turn, @lesson.last_turn, @lesson.looks_left()),
  )
  spec headed = post
  for at, name in @players {
    invariant every reader in audience {
      if @faces_blackboard(reader) {
        post.sent_to(reader)
          == headed.sent_to(reader)
            + if @players[..at].has(reader) { as_line(narration.listening) } else { [] }
      }
    }

    seat = @seat_played_by(name) else panic("a player has a seat")
    if @lesson.is_pupil(seat) {
      post.tell(name, narration.window_prompt(@lesson, seat))
    } else {
      post.tell(name, narration.listening)
    }
  }

  post.alarm = :set(@timetable.pace.window)
}

fn Game.close_window(edit self, edit post: Post, audience: [Text]) fails Refusal {
  proved require not @pauses.is_on

  for pupil in @seated_computers() {
    character = computer.character_for(@register.names[pupil])
    choice =
      computer.choose_flight(edit @rng, character, @lesson.turns_left(), @lesson.looks_left())
    if choice is some(length) { @lesson.fly(pupil, length) }
  }

  @lesson.close_window()
  @announce(edit post, audience)
  pace = @timetable.pace
  post.alarm = :set(if @is_computer(@lesson.substitute) { pace.computer_call } else { pace.call })
}

// This plays for the computer, and calls a name for a person who hasn't.
fn Game.act_for_substitute(edit self, edit post: Post, audience: [Text]) fails Refusal {
  if not @is_computer(@lesson.substitute) {
    post.tell(@register.names[@lesson.substitute], narration.dithering)
  } else if @lesson.may_look()
      and computer.will_turn_around(
        edit @rng,
        @lesson.heard,
        @lesson.turns_left(),
        @lesson.last_turn,
        @lesson.looks_left(),
      ) {
    post.alarm = :set(@timetable.pace.computer_call)
    return @turn_around(edit post, audience)
  }

  pupil = computer.choose_name(edit @rng, @lesson.heard, @lesson.pupils())
  @call(edit post, audience, pupil)
}

fn Game.turn_around(edit self, edit post: Post, audience: [Text]) fails Refusal {
  @lesson.turn_around()
  @announce(edit post, audience)
}

fn Game.call(edit self, edit post: Post, audience: [Text], pupil: Seat) fails Refusal {
  @lesson.call(pupil)
  @announce(edit post, audience)
  post.alarm = :set(@timetable.pace.answer)
}

fn Game.close_roll(edit self, edit post: Post, audience: [Text], called: Seat) fails Refusal {
  proved require @lesson.phase is :answering(_) and are_different(audience)

  claim if succeeds {
    (@lesson.phase is :window
        and post.alarm == :set(if @pauses.is_on { 120 } else { @timetable.pace.window }))
      or (@is_in_break() and (@is_over() or post.alarm == :set(@timetable.pace.break_time)))
  }

  claim @pauses.awaited == old @pauses.awaited
  claim if succeeds {
    pauses.follows_alarm(old @pauses, @pauses, @lesson.phase is :window)
  }

  claim if succeeds and @is_in_break() {
    is_paid(old @register.scores, @register.scores, @lesson)
      and @players == @register.seated_among(audience)
  } else {
    @register == old @register and @players == old @players
  }

  claim every reader in audience {
    if succeeds and not @is_in_break() and @faces_blackboard(reader) {
      post.sent_to(reader)
        == (old post).sent_to(reader) + blackboard.after_alarm(
          old @lesson.phase,
          @board(),
          @players.has(reader),
          @own_pause(reader),
        )
    }
  }

  others_seated = @lesson.pupils().size - @lesson.absentees().size - 1
  for pupil in @seated_computers() {
    if @lesson.voices.has(pupil) { continue }  // A person answered, and then left.
    character = computer.character_for(@register.names[pupil])
    if pupil == called
        or (@lesson.is_out(called) and computer.will_cover(edit @rng, character, others_seated)) {
      @lesson.answer(pupil)
    }
  }

  @lesson.close_roll()
  @announce(edit post, audience)
  if @is_in_break() {
    @end_lesson(edit post, audience)
  } else {
    @begin_turn_or_pause(edit post, audience)
  }
}

fn Game.seated_computers(self) -> List<Seat> {
  @lesson.pupils().filter(pupil => @is_computer(pupil) and not @lesson.is_out(pupil))
}

// Tells everyone the latest sound. Only those who are playing a pupil learn any more about it.
fn Game.announce(self, edit post: Post, audience: [Text]) {
  claim post.alarm == old post.alarm
  claim every reader in audience {
    if are_different(audience) and @faces_blackboard(reader) {
      post.sent_to(reader)
        == (old post).sent_to(reader) + blackboard.announcement(@board(), @players.has(reader))
    }
  }

  sound = @lesson.heard.last() else panic("there's a sound to announce")
  post.tell_all(audience, narration.describe(sound, @register.names))
  for name in @players {
    seat = @seat_played_by(name) else panic("a player has a seat")
    if @lesson.is_pupil(seat) {
      if narration.aside(@lesson, @register.names, seat) is some(aside) { post.tell(name, aside) }
    } else if @lesson.phase is :calling {
      post.tell(
        name,
        narration.substitute_prompt(
          @register.names,
          @lesson.substitute,
          @lesson.may_look(),
          @lesson.looks_left(),
        ),
      )
    }
  }
}

// The lesson's points join the register's totals only here, since the substitute may see those
// totals. Until then, `standing` adds them up afresh for a pupil's running score.
fn Game.end_lesson(edit self, edit post: Post, audience: [Text]) {
  require @is_in_break()
  proved require are_different(audience)

  claim is_paid(old @register.scores, @register.scores, @lesson)
  claim @lesson == old @lesson and @players == @register.seated_among(audience)
  claim @register.names == old @register.names and @register.in_charge == old @register.in_charge

  page = notebook.write(@lesson, @register.names)
  for seat in 0..@lesson.class_size { @register.award(seat, scoring.points(@lesson, seat)) }
  @players = @register.seated_among(audience)
  post.tell_all(audience, narration.bell(page, @scoreboard()))
  if @register.has_everyone_taught() {
    post.tell_all(audience, narration.winners(@register.leaders()))
  } else {
    next_in_charge = @register.names[@register.in_charge + 1]
    breaks.begin(edit post, audience, @players, next_in_charge, @timetable.pace)
  }
}
