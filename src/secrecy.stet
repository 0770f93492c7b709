// Proofs that what the substitute hears doesn't depend on who answers, or on whose whoosh it was.
// Each plays two lessons side by side. Nothing here runs in the server.
import ./lesson { Length, Lesson, Seat }

// Every change that a lesson allows. The two lessons may be answered by different pupils.
pub type Step =
  | fly(pupil: Seat, length: Length)
  | close_window
  | turn_around
  | call(Seat)
  | answer(in_first: Seat, in_second: Seat)
  | close_roll

// True if the lessons differ at most in who has answered, now or in earlier turns.
spec fn differ_only_in_voices(first: Lesson, second: Lesson) -> Bool {
  first.heard == second.heard
    and first.class_size == second.class_size
    and first.substitute == second.substitute
    and first.last_turn == second.last_turn
    and first.turn == second.turn
    and first.phase == second.phase
    and first.flights == second.flights
    and first.looks == second.looks
    and first.voices.size == second.voices.size
}

// A new lesson is like itself, and this holds for each step, so it holds for a whole lesson. It
// fails only if an answer is refused, since a refused answer isn't a voice.
pub fn hides_who_answered(edit first: Lesson, edit second: Lesson, step: Step) {
  proved require differ_only_in_voices(first, second)

  claim if succeeds { differ_only_in_voices(first, second) }

  match step {
    :fly(pupil, length) => {
      first.fly(pupil, length) catch _ {}
      second.fly(pupil, length) catch _ {}
    }
    :close_window => {
      first.close_window()
      second.close_window()
    }
    :turn_around => {
      first.turn_around() catch _ {}
      second.turn_around() catch _ {}
    }
    :call(pupil) => {
      first.call(pupil) catch _ {}
      second.call(pupil) catch _ {}
    }
    :answer(in_first, in_second) => {
      first.answer(in_first)
      second.answer(in_second)
    }
    :close_roll => {
      first.close_roll()
      second.close_roll()
    }
  }
}

// If two lessons have flights at the same times, they sound the same, whoever is flying.
pub fn hides_whose_whoosh(edit first: Lesson, edit second: Lesson) {
  proved require first.heard == second.heard, first.turn == second.turn
  proved require first.flights.size == second.flights.size
  proved require every at, flight in first.flights {
    flight.first_turn == second.flights[at].first_turn
      and flight.length == second.flights[at].length
  }

  claim first.heard == second.heard

  first.close_window()
  second.close_window()
}
