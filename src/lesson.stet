// The rules of one lesson. There's no clock here: the game says when each phase ends.

pub const last_turn = 10

// A position in the class register.
pub type Seat = Size
pub type Turn = Int where 1 <= it <= last_turn
pub type Length = Int where 1 <= it <= last_turn

pub type Phase =
  | window   // Seated pupils may slip out.
  | calling  // The substitute chooses a name.
  | over

pub data Flight { pupil: Seat, first_turn: Turn, length: Length }

// All that reaches the substitute.
pub type Sound = whooshes(Size)

pub type Refusal = not_now | not_a_pupil | outside | past_the_bell

pub type Lesson {
  pub readonly class_size: Size,
  pub readonly substitute: Seat,
  pub readonly turn: Turn = 1,
  pub readonly phase: Phase = :window,
  pub readonly flights: List<Flight> = [],
  pub readonly heard: List<Sound> = [],
}
  // Every flight has begun, and ends before the bell.
  claim every flight in @flights {
    flight.first_turn <= @turn and flight.first_turn + flight.length <= last_turn + 1
  }

  // Nobody is on two flights at once.
  claim every later in 0..@flights.size {
    every earlier in 0..later {
      if @flights[earlier].pupil == @flights[later].pupil {
        @flights[earlier].first_turn + @flights[earlier].length <= @flights[later].first_turn
      }
    }
  }

  // Once a flight has begun, nothing shortens, lengthens or cancels it.
  claim every method { keeps_schedule(old @flights, @flights) }

spec fn keeps_schedule(before: [Flight], after: [Flight]) -> Bool {
  before.size <= after.size and every at in 0..before.size {
    after[at].pupil == before[at].pupil
      and after[at].first_turn == before[at].first_turn
      and after[at].length == before[at].length
  }
}

// The first turn on which the pupil is back in their seat.
pub fn Flight.return_turn(self) -> Int { @first_turn + @length }

pub fn Flight.covers(self, turn: Turn) -> Bool {
  claim result == (0 <= turn - @first_turn < @length)

  @first_turn <= turn < @return_turn()
}

pub fn Lesson.new(class_size: Size, substitute: Seat) -> Lesson {
  Lesson { class_size, substitute }
}

pub fn Lesson.is_pupil(self, seat: Seat) -> Bool { seat < @class_size and seat != @substitute }

pub fn Lesson.pupils(self) -> List<Seat> {
  var pupils = List<Seat>()
  for seat in 0..@class_size {
    if @is_pupil(seat) { pupils.push(seat) }
  }

  pupils
}

pub fn Lesson.is_out(self, seat: Seat) -> Bool {
  @flights.any(flight => flight.pupil == seat and flight.covers(@turn))
}

// This counts the current turn.
pub fn Lesson.turns_left(self) -> Length { last_turn + 1 - @turn }

pub fn Lesson.fly(edit self, pupil: Seat, length: Length) fails Refusal {
  claim succeeds
    == (old @phase is :window
      and @is_pupil(pupil)
      and not (old self).is_out(pupil)
      and @turn + length - 1 <= last_turn)
  claim if succeeds {
    @flights == old @flights + [Flight { pupil, first_turn: @turn, length }]
  }

  claim if fails { self == old self }
  claim @heard == old @heard

  if not @is_pupil(pupil) { fail Refusal.not_a_pupil }
  if @is_out(pupil) { fail Refusal.outside }
  if @phase is not :window { fail Refusal.not_now }
  if length > @turns_left() { fail Refusal.past_the_bell }
  @flights.push(Flight { pupil, first_turn: @turn, length })
}

// A boomerang makes the same whoosh going out as coming in, and the substitute hears the total.
pub fn Lesson.close_window(edit self) {
  require @phase is :window

  departures = @flights.count(flight => flight.first_turn == @turn)
  returns = @flights.count(flight => flight.return_turn() == @turn)
  @heard.push(:whooshes(departures + returns))
  @phase = :calling
}

pub fn Lesson.close_roll(edit self) {
  require @phase is :calling

  if @turn == last_turn {
    @phase = :over
  } else {
    @turn += 1
    @phase = :window
  }
}
