// The rules of one lesson. There's no clock here: the game says when each phase ends.

pub const min_turns = 6
pub const usual_turns = 10
pub const max_turns = 20
pub const max_looks = 2

// A position in the class register.
pub type Seat = Size
pub type Turn = Int where 1 <= it <= max_turns
pub type Length = Int where 1 <= it <= max_turns
pub type TurnCount = Int where min_turns <= it <= max_turns

pub type Phase =
  | window           // Seated pupils may slip out.
  | calling          // The substitute chooses a name, and may turn around first.
  | answering(Seat)  // Seated pupils may answer to that name.
  | after_bell

pub type Mistake = silence | chorus
pub type Cause = roll(Mistake) | look
pub data Catch { turn: Turn, cause: Cause }
pub data Flight { pupil: Seat, first_turn: Turn, length: Length, caught: Catch? = none }

// What really happened when a name was called.
pub data Roll { turn: Turn, called: Seat, was_out: Bool, voices: List<Seat> }

// What the substitute makes of a roll. After anything but one voice, they learn whether the pupil
// who was called is out.
pub type Verdict = one_voice | exposed(Mistake) | false_alarm(Mistake)

// All that reaches the substitute.
pub type Sound =
  | whooshes(Size)
  | look(out: List<Seat>)
  | call(Seat)
  | reply(called: Seat, verdict: Verdict)

// The pupils whom these sounds show to have been out.
pub fn found_out(sounds: [Sound]) -> Set<Seat> {
  var found = Set<Seat>()
  for sound in sounds {
    match sound {
      :look(out) => found.extend(out)
      :reply(called, verdict) => if verdict is :exposed(_) { _ = found.add(called) }
      :whooshes(_) | :call(_) => {}
    }
  }

  found
}

pub type Refusal =
  | not_now
  | not_a_pupil
  | outside
  | past_the_bell
  | already_answered
  | already_looked
  | no_looks_left

pub type Lesson {
  pub readonly class_size: Size,
  pub readonly substitute: Seat,
  pub readonly last_turn: TurnCount,
  pub readonly turn: Turn = 1,
  pub readonly phase: Phase = :window,
  pub readonly flights: List<Flight> = [],
  pub readonly voices: List<Seat> = [],  // who has answered so far in this turn
  pub readonly rolls: List<Roll> = [],
  pub readonly looks: List<Turn> = [],  // when the substitute turned around
  pub readonly heard: List<Sound> = [],
}
  // The bell is never moved or missed.
  claim @turn <= @last_turn
  claim every method { @last_turn == old @last_turn }

  // Every flight has begun, and ends before the bell.
  claim every flight in @flights {
    flight.first_turn <= @turn and flight.first_turn + flight.length <= @last_turn + 1
  }

  // Only pupils fly, so a list of the pupils who are out leaves out no flight.
  claim every flight in @flights { @is_pupil(flight.pupil) }

  // Nobody is on two flights at once.
  claim every later in 0..@flights.size {
    every earlier in 0..later {
      if @flights[earlier].pupil == @flights[later].pupil {
        @flights[earlier].first_turn + @flights[earlier].length <= @flights[later].first_turn
      }
    }
  }

  // Only a pupil who is in the room has a voice, and each has just one.
  claim @phase is :answering(_) or @voices.is_empty()
  claim every voice in @voices {
    @is_pupil(voice) and not @is_out(voice) and @voices.count(other => other == voice) == 1
  }

  // Nobody is caught on a turn when they were in their seat.
  claim every flight in @flights {
    if flight.caught is some(caught) { flight.covers(caught.turn) }
  }

  // A turn around can't be taken back, so there are never more than two in all.
  claim @looks.size <= 2
  claim every method { old @looks.size <= @looks.size }

  // Being caught can't be undone.
  claim every method { keeps_catches(old @flights, @flights) }

  // The bell rings after a roll for each turn, and never sooner.
  claim @rolls.size == if @phase is :after_bell { @last_turn } else { @turn - 1 }

  // Time moves only when a roll is closed.
  claim every method except [close_roll] { @turn == old @turn }

  // Once a flight has begun, nothing shortens, lengthens or cancels it.
  claim every method { keeps_schedule(old @flights, @flights) }

pub spec fn keeps_schedule(before: [Flight], after: [Flight]) -> Bool {
  before.size <= after.size and every at in 0..before.size {
    after[at].pupil == before[at].pupil
      and after[at].first_turn == before[at].first_turn
      and after[at].length == before[at].length
  }
}

pub spec fn keeps_catches(before: [Flight], after: [Flight]) -> Bool {
  before.size <= after.size and every at in 0..before.size {
    before[at].caught is none or after[at].caught == before[at].caught
  }
}

// True if `after` is `before` with one more sound.
pub spec fn adds_a_sound(before: [Sound], after: [Sound]) -> Bool {
  after.size == before.size + 1 and after[..before.size] == before
}

spec fn is_airborne(flight: Flight, turn: Int) -> Bool {
  0 <= turn - flight.first_turn < flight.length
}

// The first turn on which the pupil is back in their seat.
pub fn Flight.return_turn(self) -> Int { @first_turn + @length }

pub fn Flight.covers(self, turn: Turn) -> Bool {
  claim result == (0 <= turn - @first_turn < @length)

  @first_turn <= turn < @return_turn()
}

pub fn Lesson.new(
  class_size: Size,
  substitute: Seat,
  last_turn: TurnCount = usual_turns,
) -> Lesson {
  Lesson { class_size, substitute, last_turn }
}

pub fn Lesson.is_pupil(self, seat: Seat) -> Bool { seat < @class_size and seat != @substitute }

pub fn Lesson.pupils(self) -> List<Seat> {
  claim every seat: Seat {
    result.has(seat) == (seat < @class_size and seat != @substitute)
  }

  List.filled_by(@class_size, seat => Seat(seat)).filter(seat => @is_pupil(seat))
}

pub fn Lesson.is_out(self, seat: Seat) -> Bool {
  claim result == any flight in @flights {
    flight.pupil == seat and 0 <= @turn - flight.first_turn < flight.length
  }

  @flights.any(flight => flight.pupil == seat and flight.covers(@turn))
}

pub fn Lesson.flight_on(self, seat: Seat, turn: Turn) -> Flight? {
  @flights.first_where(flight => flight.pupil == seat and flight.covers(turn))
}

pub fn Lesson.absentees(self) -> List<Seat> { @pupils().filter(pupil => @is_out(pupil)) }

pub fn Lesson.looks_left(self) -> Int { max_looks - @looks.size }

pub fn Lesson.may_look(self) -> Bool { @looks_left() > 0 and not @looks.has(@turn) }

// A turn is finished when its time for answering is up.
pub fn Lesson.has_finished(self, turn: Int) -> Bool { turn <= @rolls.size }

// This counts the current turn.
pub fn Lesson.turns_left(self) -> Length { @last_turn + 1 - @turn }

pub fn Lesson.fly(edit self, pupil: Seat, length: Length) fails Refusal {
  claim succeeds
    == (old @phase is :window
      and @is_pupil(pupil)
      and not (old self).is_out(pupil)
      and @turn + length - 1 <= @last_turn)
  claim if succeeds {
    @flights == old @flights + [Flight { pupil, first_turn: @turn, length }]
  }

  claim if fails { self == old self }
  claim @heard == old @heard

  if not @is_pupil(pupil) { fail Refusal.not_a_pupil }
  if @is_out(pupil) { fail Refusal.outside }
  if @phase is not :window { fail Refusal.not_now }
  if length > @turns_left() { fail Refusal.past_the_bell }
  @flights.push(Flight { pupil, first_turn: @turn, length })
}

// A boomerang makes the same whoosh going out as coming in, and the substitute hears the total.
pub fn Lesson.close_window(edit self) {
  require @phase is :window

  // There's a whoosh for each flight that's in the air now or was last turn, but not both.
  claim adds_a_sound(old @heard, @heard)
  claim @heard.last() is some(:whooshes(count))
    and count
      == @flights.count(flight => is_airborne(flight, @turn) != is_airborne(flight, @turn - 1))
  claim self == Lesson { ..old self, heard: @heard, phase: :calling }

  departures = @flights.count(flight => flight.first_turn == @turn)
  returns = @flights.count(flight => flight.return_turn() == @turn)
  @heard.push(:whooshes(departures + returns))
  @phase = :calling
}

// The substitute still calls a name afterward.
pub fn Lesson.turn_around(edit self) fails Refusal {
  claim succeeds == (@phase is :calling and old @looks.size < 2 and not (old @looks).has(@turn))
  claim if succeeds { @looks == old @looks + [@turn] } else { self == old self }

  // Everyone who is out is caught, and no other flight is touched.
  claim @flights.size == old @flights.size
  claim every at, flight in old @flights {
    if succeeds and flight.covers(@turn) {
      @flights[at].caught is not none
    } else {
      @flights[at] == flight
    }
  }

  // The names that are announced are those of everyone who is out, and nobody else. They're in the
  // register's order, which doesn't tell who left first.
  claim if succeeds {
    adds_a_sound(old @heard, @heard)
      and @heard.last() is some(:look(named))
      and every seat: Seat { named.has(seat) == (old self).is_out(seat) }
      and every at in 1..named.size { named[at - 1] < named[at] }
  }

  if @looks_left() == 0 { fail Refusal.no_looks_left }
  if @phase is not :calling { fail Refusal.not_now }
  if @looks.has(@turn) { fail Refusal.already_looked }
  out = @absentees()
  @heard.push(:look(out))
  @looks.push(@turn)
  @flights = @flights.map(flight => flight.caught_if_out(@turn, :look))
}

pub fn Lesson.call(edit self, pupil: Seat) fails Refusal {
  claim succeeds == (old @phase is :calling and @is_pupil(pupil))
  claim if succeeds { @phase == :answering(pupil) } else { self == old self }
  claim if succeeds { @heard == old @heard + [:call(pupil)] }
  claim @flights == old @flights

  if @phase is not :calling { fail Refusal.not_now }
  if not @is_pupil(pupil) { fail Refusal.not_a_pupil }
  @heard.push(:call(pupil))
  @phase = :answering(pupil)
}

pub fn Lesson.answer(edit self, pupil: Seat) fails Refusal {
  claim succeeds
    == (@phase is :answering(_)
      and @is_pupil(pupil)
      and not @is_out(pupil)
      and not (old @voices).has(pupil))
  claim self == Lesson { ..old self, voices: @voices }
  claim @voices == if succeeds { old @voices + [pupil] } else { old @voices }

  if not @is_pupil(pupil) { fail Refusal.not_a_pupil }
  if @is_out(pupil) { fail Refusal.outside }
  if @phase is not :answering(_) { fail Refusal.not_now }
  if @voices.has(pupil) { fail Refusal.already_answered }
  @voices.push(pupil)
}

// This is given only the number of voices, so it can't depend on whose they were.
table judge(voices: Size, is_out: Bool) -> Verdict {
  1 | _     => :one_voice
  0 | true  => :exposed(:silence)
  0 | false => :false_alarm(:silence)
  _ | true  => :exposed(:chorus)
  _ | false => :false_alarm(:chorus)
}

// Judges the answers, and moves on to the next turn.
pub fn Lesson.close_roll(edit self) {
  require @phase is :answering(_)

  // The called pupil's current flight is caught unless there was one voice. No other is touched.
  claim @flights.size == old @flights.size
  claim every at, flight in old @flights {
    if old @phase == :answering(flight.pupil)
        and flight.covers(old @turn)
        and old @voices.size != 1 {
      @flights[at].caught is not none
    } else {
      @flights[at] == flight
    }
  }

  // The substitute is told "one voice" exactly when there was one, and "exposed" only of an
  // absentee.
  claim @heard.last() is some(:reply(named, heard))
    and old @phase == :answering(named)
    and (heard is :one_voice) == (old @voices.size == 1)
    and (heard is :exposed(_)) == (old @voices.size != 1 and (old self).is_out(named))

  claim adds_a_sound(old @heard, @heard)

  // The points and the notebook are worked out from this record.
  claim every called: Seat {
    if old @phase == :answering(called) {
      @rolls
        == old @rolls + [
          Roll { turn: old @turn, called, was_out: (old self).is_out(called), voices: old @voices },
        ]
    }
  }

  claim if old @turn == @last_turn { @phase is :after_bell } else { @turn == old @turn + 1 }

  :answering(called) = @phase else never
  was_out = @is_out(called)
  verdict = judge(@voices.size, was_out)
  if verdict is :exposed(mistake) {
    for edit flight in @flights {
      if flight.pupil == called { flight = flight.caught_if_out(@turn, :roll(mistake)) }
    }
  }

  @heard.push(:reply(called, verdict))
  @rolls.push(Roll { turn: @turn, called, was_out, voices: replace(edit @voices, []) })
  if @turn == @last_turn {
    @phase = :after_bell
  } else {
    @turn += 1
    @phase = :window
  }
}

// A flight is caught only once, and flies on afterward.
fn Flight.caught_if_out(self, turn: Turn, cause: Cause) -> Flight {
  if @covers(turn) and @caught is none {
    Flight { ..self, caught: Catch { turn, cause } }
  } else {
    self
  }
}
