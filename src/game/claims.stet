// What the game's claims mean. Nothing here runs in the server, and none of it may be merged with
// the code that it checks. `before` and `after` are the game on either side of one call.
part of game

// How many phases have ended, counting a look as one. It's at most 62, at the bell.
spec fn progress(lesson: Lesson) -> Int {
  in_this_turn = match lesson.phase {
    :window | :after_bell => 0
    :calling => 1
    :answering(_) => 2
  }

  3 * lesson.rolls.size + in_this_turn + lesson.looks.size
}

// True of the substitute, and of anyone who is only listening.
spec fn Game.faces_blackboard(self, name: Str) -> Bool {
  not @players.has(name) or @register.names.get(@lesson.substitute) == name
}

pub spec fn Game.has_seat_for(self, name: Str) -> Bool { @register.names.has(name) }

spec fn Game.is_played_by(self, seat: Seat, name: Str) -> Bool {
  @players.has(name) and @register.names.get(seat) == name
}

// True if `callee` is that seat's name or its number.
spec fn Game.answers_to(self, seat: Seat, callee: Callee) -> Bool {
  match callee {
    :named(name) => @register.names.get(seat) == name
    :numbered(number) => number == seat + 1
  }
}

spec fn ends_the_reading(before: Game, after: Game) -> Bool {
  before.is_in_break()
    and breaks.ends_the_reading(before.this_break, before.players, after.this_break, after.players)
}

spec fn Game.is_voted_out(self) -> Bool { @is_in_break() and @this_break.is_carried(@players) }

spec fn ends_the_pause(before: Game, after: Game) -> Bool {
  pauses.has_ended(before.pauses, after.pauses)
}

// True if the flights, the voices, the totals and the computer's dice are just as they were.
spec fn changes_no_play(before: Game, after: Game) -> Bool {
  after.lesson == before.lesson
    and after.register == before.register
    and identical(after.rng, before.rng)
}

spec fn Game.board(self) -> blackboard.Blackboard {
  blackboard_of(@lesson, @register, @pauses.is_on)
}

spec fn Game.own_pause(self, name: Str) -> blackboard.OwnPause {
  if @pauses.awaited.has(name) {
    :awaited
  } else if @pauses.asked.has(name) {
    :used
  } else {
    :unused
  }
}

// ---- What Game.play claims when `name` makes `move` ----

// What's sent to a `reader` who faces the blackboard. There's nothing for a pupil's move.
spec fn script_for_move(before: Game, after: Game, name: Str, move: Move, reader: Str) -> [u8] {
  is_teaching = after.players.has(reader)
  if after.lesson.heard != before.lesson.heard {
    blackboard.announcement(after.board(), is_teaching)
  } else if ends_the_pause(before, after) {
    blackboard.turn_opening(after.board(), is_teaching)
  } else if reader == name {
    blackboard.reply(after.board(), is_teaching, before.own_pause(reader), move)
  } else {
    []
  }
}

// A person flies and answers only for themselves, and flies for just as long as they asked.
spec fn acts_only_for_the_mover(before: Game, after: Game, name: Str, move: Move) -> Bool {
  are_flights_theirs = every at in before.lesson.flights.size..after.lesson.flights.size {
    after.is_played_by(after.lesson.flights[at].pupil, name)
      and move == :fly(after.lesson.flights[at].length)
  }

  are_flights_theirs and every voice in after.lesson.voices {
    before.lesson.voices.has(voice) or (after.is_played_by(voice, name) and move is :here)
  }
}

// A seated pupil's move counts, if it comes in time.
spec fn counts_a_pupils_move(before: Game, after: Game, name: Str, move: Move) -> Bool {
  lesson = after.lesson
  every seat in 0..lesson.class_size {
    if after.is_played_by(seat, name)
        and seat != lesson.substitute
        and not before.lesson.is_out(seat) {
      match move {
        :here if before.lesson.phase is :answering(_) => lesson.voices.has(seat)
        :fly(length)
          if before.lesson.phase is :window
            and not after.pauses.is_on
            and lesson.turn + length - 1 <= lesson.last_turn => lesson.is_out(seat)
        else => true
      }
    }
  }
}

// So does the substitute's, and the pupil who is called is the one whose name or number they gave.
spec fn counts_the_substitutes_move(before: Game, after: Game, name: Str, move: Move) -> Bool {
  lesson = after.lesson
  if not after.is_played_by(lesson.substitute, name) or before.lesson.phase is not :calling {
    return true
  }

  match move {
    :turn => before.lesson.looks.size == 2 or lesson.looks.has(lesson.turn)
    :call(called) => every seat in 0..lesson.class_size {
      if after.answers_to(seat, called) and seat != lesson.substitute {
        lesson.phase == :answering(seat)
      }
    }
    else => true
  }
}

// Only the substitute's moves make a sound or end a phase.
spec fn is_silent_unless_teaching(before: Game, after: Game, name: Str) -> Bool {
  after.is_played_by(after.lesson.substitute, name)
    or (after.lesson.heard == before.lesson.heard and after.lesson.phase == before.lesson.phase)
}

// Asking for a pause, resuming, and anything that's typed during one leave the play as it was.
spec fn keeps_the_pause_rules(before: Game, after: Game, name: Str, move: Move) -> Bool {
  is_about_a_pause = before.pauses.is_on or move is :pause | :resume
  pauses.follows_move(before.pauses, after.pauses, after.players, name, move)
    and (not is_about_a_pause or changes_no_play(before, after))
}

// No move changes who the votes are counted among.
spec fn keeps_the_voting_rules(before: Game, after: Game, name: Str, move: Move) -> Bool {
  may_vote = before.is_in_break() and before.players.has(name)
  breaks.follows_move(before.this_break, after.this_break, may_vote, name, move)
    and after.players == before.players
}

// A move or a departure sets a new alarm only by calling a name, or by leaving nobody reading or
// awaited, and cancels it only by carrying the vote. The turn after a pause has its full time.
spec fn never_puts_off_the_alarm(
  before: Game,
  after: Game,
  earlier: AlarmRequest,
  alarm: AlarmRequest,
) -> Bool {
  pace = after.timetable.pace
  if ends_the_pause(before, after) { return alarm == :set(pace.window) }

  is_call = before.lesson.phase is :calling and after.lesson.phase is :answering(_)
  alarm == earlier
    or (is_call and alarm == :set(pace.answer))
    or (ends_the_reading(before, after) and alarm == :set(0))
    or after.is_voted_out()
}

// ---- What Game.ring claims ----

// What's sent to a `reader` who faces the blackboard.
spec fn script_for_alarm(before: Game, after: Game, reader: Str) -> [u8] {
  is_teaching = after.players.has(reader)
  if before.pauses.is_on {
    blackboard.turn_opening(after.board(), is_teaching)
  } else {
    blackboard.after_alarm(before.lesson.phase, after.board(), is_teaching, after.own_pause(reader))
  }
}

// There's always another alarm until the game is over, and its time depends on nothing secret.
spec fn sets_the_next_alarm(after: Game, alarm: AlarmRequest) -> Bool {
  pace = after.timetable.pace
  match after.lesson.phase {
    :window if after.pauses.is_on => alarm == :set(120)
    :window => alarm == :set(pace.window)
    :calling if after.players.has(after.register.names[after.lesson.substitute]) =>
      alarm == :set(pace.call)
    :calling => alarm == :set(pace.computer_call)
    :answering(_) => alarm == :set(pace.answer)
    :after_bell => after.is_over() or alarm == :set(pace.break_time)
  }
}

// The next seat takes charge after a break, and at no other time. Any other alarm either ends a
// pause, which changes no play, or moves the lesson on.
spec fn moves_the_game_on(before: Game, after: Game) -> Bool {
  if before.is_in_break() {
    after.register.in_charge == before.register.in_charge + 1 and progress(after.lesson) == 0
  } else if before.pauses.is_on {
    not after.pauses.is_on and changes_no_play(before, after)
  } else {
    after.register.in_charge == before.register.in_charge
      and progress(after.lesson) > progress(before.lesson)
  }
}

// The bell adds each seat's points for the lesson to its total, and nothing else changes a total.
spec fn pays_only_at_the_bell(before: Game, after: Game) -> Bool {
  if not before.is_in_break() and after.is_in_break() {
    is_paid(before.register.scores, after.register.scores, after.lesson)
  } else {
    every seat, score in after.register.scores {
      score == (before.register.scores.get(seat) else 0)
    }
  }
}

spec fn is_paid(before: [Int], after: [Int], lesson: Lesson) -> Bool {
  after.size == before.size and every seat in 0..lesson.class_size {
    seat < after.size and after[seat] == before[seat] + scoring.points(lesson, seat)
  }
}

spec fn makes_a_turn_due(before: Game, after: Game) -> Bool {
  before.lesson.phase is :answering(_) | :after_bell and after.lesson.phase is :window
}
