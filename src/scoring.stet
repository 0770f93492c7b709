// What a lesson's finished turns are worth to each player.
import ./lesson { Flight, Length, Lesson, Roll, Seat }

pub const cover_points = 2
pub const whole_class_points = 5
pub const chorus_penalty = 1
pub const catch_points = 2

pub fn worth(length: Length) -> Int { length * length }

// Staying out always pays better than two shorter flights over the same turns.
claim every first: Length {
  every second: Length {
    if first + second <= 20 { worth(first + second) > worth(first) + worth(second) }
  }
}

pub fn flying_points(lesson: Lesson, seat: Seat) -> Int {
  // A flight counts once its last turn is finished.
  claim result == lesson.flights.sum(flight => {
    if flight.pupil == seat
        and flight.caught is none
        and (lesson.phase is :after_bell or flight.first_turn + flight.length <= lesson.turn) {
      flight.length * flight.length
    } else {
      0
    }
  })

  claim if lesson.flights.all(flight => flight.pupil != seat or flight.caught is not none) {
    result == 0
  }

  lesson.flights.sum(flight => {
    has_landed = lesson.has_finished(flight.return_turn() - 1)
    if flight.pupil == seat and has_landed { earned(flight) } else { 0 }
  })
}

pub fn earned(flight: Flight) -> Int {
  if flight.caught is none { worth(flight.length) } else { 0 }
}

// Returns the pupil whose lone voice saved an absentee.
pub fn rescuer(roll: Roll) -> Seat? {
  [voice] = roll.voices else return none
  if roll.was_out { voice } else { none }
}

// True if the only pupil left in the room answered for someone else.
pub fn is_whole_class(lesson: Lesson, roll: Roll) -> Bool {
  out = lesson.flights.count(flight => flight.covers(roll.turn))
  rescuer(roll) is not none and out == lesson.pupils().size - 1
}

pub fn answering_points(lesson: Lesson, seat: Seat) -> Int {
  // Someone who keeps quiet neither gains nor loses.
  claim if lesson.rolls.all(roll => not roll.voices.has(seat)) { result == 0 }

  lesson.rolls.sum(roll => {
    if rescuer(roll) == seat {
      if is_whole_class(lesson, roll) { whole_class_points } else { cover_points }
    } else if roll.voices.size > 1 and roll.voices.has(seat) and seat != roll.called {
      -chorus_penalty
    } else {
      0
    }
  })
}

pub fn catching_points(lesson: Lesson, seat: Seat) -> Int {
  // A catch counts once its turn is finished.
  claim result == lesson.flights.sum(flight => {
    if seat == lesson.substitute
        and flight.caught is some(caught)
        and (lesson.phase is :after_bell or caught.turn < lesson.turn) {
      2
    } else {
      0
    }
  })

  if seat != lesson.substitute { return 0 }
  catch_points * lesson.flights.count(flight => {
    flight.caught is some(caught) and lesson.has_finished(caught.turn)
  })
}

pub fn points(lesson: Lesson, seat: Seat) -> Int {
  flying_points(lesson, seat) + answering_points(lesson, seat) + catching_points(lesson, seat)
}
