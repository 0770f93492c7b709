// Every line of a game, apart from the notebook and the scoreboard, which have their own modules.
// What a room or a connection says is in src/notices.stet. `names` is always the class register.
import ./command { Callee }
import ./lesson { Length, Lesson, Mistake, Refusal, Seat, Sound, Turn, TurnCount }
import ./names { listed }
import ./scoring { worth }

pub fn named(names: [Text], seats: [Seat]) -> Text { listed(seats.map(seat => names[seat])) }

fn points(count: Int) -> Text { count.with_noun("point", "points") }

fn turns(count: Int) -> Text { count.with_noun("turn", "turns") }

// ---- A lesson ----

pub fn lesson_opening(names: [Text], substitute: Seat, pupils: [Seat]) -> Text {
  heading = "===== LESSON {substitute + 1} OF {names.size} ====="
  "\n{heading}\n{names[substitute]} is in charge of {named(names, pupils)}."
}

pub fn turn_heading(turn: Turn, last_turn: TurnCount, looks_left: Int) -> Text {
  looks = looks_left.with_noun("look", "looks")
  "\n--- Turn {turn} of {last_turn}. The substitute has {looks} left. ---"
}

// Everyone is sent this, including the substitute, so it mustn't be given the lesson.
pub fn describe(sound: Sound, names: [Text]) -> Text {
  match sound {
    :whooshes(0) => "Not a sound from the window."
    :whooshes(count) => "Whoosh{", whoosh".repeat(count - 1)}. ({count})"
    :look([]) => "The substitute TURNS AROUND! Everyone is seated, and beaming."
    :look(out) => "The substitute TURNS AROUND! Caught outside: {named(names, out)}."
    :call(pupil) => "The substitute calls: \"{names[pupil]}?\""
    :reply(pupil, :one_voice) => "\"Here!\" One voice. {names[pupil]} is marked present."
    :reply(pupil, :exposed(mistake)) => "{noise(mistake)} {names[pupil]} is EXPOSED!"
    :reply(pupil, :false_alarm(mistake)) =>
      "{noise(mistake)} But {names[pupil]} is seated after all."
  }
}

table noise(mistake: Mistake) -> Str {
  :silence => "Silence."
  :chorus  => "\"H-Here-ere!\" More than one voice."
}

pub const listening = "You write on the blackboard, and listen."
pub const dithering = "You dither, and read out the first name you see."

pub fn substitute_prompt(names: [Text], substitute: Seat, may_look: Bool, looks_left: Int) -> Text {
  entries = List.filled_by(names.size, seat => "#{seat + 1} {names[seat]}")
  pupils = entries[..substitute] + entries[substitute + 1..]
  look = if may_look { " Or first: turn ({looks_left} left)" } else { "" }
  "> Type: call NAME or call #NUMBER ({pupils.join(", ")}).{look}"
}

// What a pupil is told as a turn begins.
pub fn window_prompt(lesson: Lesson, pupil: Seat) -> Text {
  if lesson.flight_on(pupil, lesson.turn) is some(flight) {
    stake = if flight.caught is none {
      "with {points(worth(flight.length))} at stake"
    } else {
      "in disgrace"
    }

    return "You're in the air, {stake}. {turns(flight.return_turn() - lesson.turn)} to go."
  }

  prompt = "> Sit tight, or type: fly TURNS (up to {lesson.turns_left()})"
  landed = lesson.flights.first_where(flight => {
    flight.pupil == pupil and flight.return_turn() == lesson.turn
  }) else return prompt

  "You drop into your seat with {points(scoring.earned(landed))}.\n{prompt}"
}

// What a pupil knows about the latest sound that the substitute doesn't.
pub fn aside(lesson: Lesson, names: [Text], pupil: Seat) -> Text? {
  match try lesson.heard.last() {
    :whooshes(_) => {
      if lesson.is_out(pupil) or lesson.absentees().is_empty() { return none }
      "Empty seats: {named(names, lesson.absentees())}."
    }
    :look(_) => loss(lesson, pupil, lesson.turn, by_look: true)
    :call(called) => call_prompt(lesson, names, pupil, called)
    :reply(called, verdict) => {
      roll = lesson.rolls.last() else panic("a reply comes from a roll")
      if lesson.flight_on(pupil, roll.turn) is none {
        voices: List<Text> =
          roll.voices.map(voice => if voice == pupil { "you" } else { names[voice] })
        return if voices.is_empty() { none } else { "That was {listed(voices)}." }
      }

      if called != pupil { return none }
      if verdict is :one_voice { return "You owe somebody a favor." }
      loss(lesson, pupil, roll.turn, by_look: false)
    }
  }
}

fn call_prompt(lesson: Lesson, names: [Text], pupil: Seat, called: Seat) -> Text? {
  if lesson.is_out(pupil) {
    return if called == pupil {
      "That's you, and you're somewhere over the bike sheds."
    } else {
      none
    }
  }

  if called == pupil { return "> That's YOU. Quick, type: here" }
  if not lesson.is_out(called) { return "{names[called]} is seated, and can answer." }

  others = lesson.pupils().filter(other => other != pupil and not lesson.is_out(other))
  if others.is_empty() { return "> You are the ENTIRE CLASS. Quick, type: here" }
  "> {names[called]} is OUT! Leave it to {named(names, others)}, or quick, type: here"
}

// Tells a pupil if their flight has only just been caught.
fn loss(lesson: Lesson, pupil: Seat, turn: Turn, by_look: Bool) -> Text? {
  flight = try lesson.flight_on(pupil, turn)
  caught = try flight.caught
  if caught.turn != turn or (caught.cause is :look) != by_look { return none }
  "You lose this flight's {points(worth(flight.length))}, and there's no turning back."
}

// ---- Replies to a move ----

pub const answered = "You say \"here\", and hope."
pub const only_listening = "You're only listening for now."
pub const only_the_substitute = "Only the substitute can do that."

pub fn take_off(length: Length) -> Text {
  "Out you go, for {turns(length)} and {points(worth(length))}."
}

pub fn unknown(callee: Callee) -> Text {
  match callee {
    :named(name) => "{name} isn't in the register."
    :numbered(number) => "#{number} isn't in the register."
  }
}

pub table explain(refusal: Refusal) -> Str {
  :not_now          => "This isn't the moment for that."
  :not_a_pupil      => "The substitute isn't a pupil."
  :outside          => "You're in the air, and nothing can bring you back early."
  :past_the_bell    => "You wouldn't be back by the bell."
  :already_answered => "You've already answered."
  :already_looked   => "You've only just looked."
  :no_looks_left    => "You've already turned around twice."
}

// ---- A pause ----

pub const pause_promised = "You'll get your pause before the next turn."
pub const pause_used = "You've had your pause for this game."
pub const paused = "The class is paused."
pub const resume_prompt = "> When you're back, type: resume"
pub const still_away = "Someone else is still away."

// ---- The bell and the break ----

pub const ready_prompt = "> When you've read enough, type: ready"
pub const already_voted = "You've already voted."
pub const closing_early = "School closes early, with no winner."

pub fn bell(notebook: Str, scoreboard: Str) -> Text {
  "\nTHE BELL RINGS.\n\n{notebook}\n{scoreboard}"
}

pub fn winners(leaders: [Text]) -> Text { "SCHOOL'S OUT. Top of the class: {listed(leaders)}." }

pub fn next_in_charge(name: Str) -> Text { "After the break, {name} is in charge." }

pub fn still_reading(readers: [Text]) -> Text { "Still reading: {listed(readers)}." }

pub fn vote(voter: Str, votes: Size, players: Size) -> Text {
  "{voter} votes to stop ({votes} of {players.with_noun("player", "players")})."
}
