// How the computer plays. Each choice is given only what a person in that seat would know.
import random { Rng }
import ./lesson { Length, Seat, Sound, TurnCount, found_out }

// Each has habits that people can learn. `daring` is the chance of leaving on a turn, and
// `eagerness` is how readily they answer for someone else, where an average pupil has 2.
pub table Character | title: Str | daring: F64 | longest_flight: Length | eagerness: F64 {
  wattle            | "Wattle"   | 0.12        | 2                      | 9.0
  mulga             | "Mulga"    | 0.40        | 6                      | 0.7
  myrtle            | "Myrtle"   | 0.25        | 4                      | 2.0
  ash               | "Ash"      | 0.35        | 3                      | 1.2
}

pub fn character_named(name: Str) -> Character? {
  Character.all.first_where(character => character.title == name)
}

// A person who has left is played as an average pupil.
pub fn character_for(name: Str) -> Character { character_named(name) else :myrtle }

pub fn choose_flight(
  edit rng: Rng,
  character: Character,
  turns_left: Length,
  looks_left: Int,
) -> Length? {
  claim if result is some(length) { length <= turns_left }

  // Everyone is bolder once the substitute can't turn around.
  daring = character.daring * if looks_left == 0 { 1.5 } else { 1.0 }
  if not rng.chance(daring) { return none }
  rng.between(1, min(character.longest_flight, turns_left))
}

// Decides whether to answer for an absentee, without knowing whether anyone else will.
pub fn will_cover(edit rng: Rng, character: Character, others_seated: Int) -> Bool {
  rng.chance(character.eagerness / (character.eagerness + 2.0 * F64(others_seated)))
}

// The more whooshes since it last looked, the likelier the substitute is to turn around. It tends
// to keep one look for the second half of the lesson, and leaves none unused.
pub fn will_turn_around(
  edit rng: Rng,
  heard: [Sound],
  turns_left: Length,
  last_turn: TurnCount,
  looks_left: Int,
) -> Bool {
  if looks_left >= turns_left { return true }

  var whooshes = 0
  for sound in heard {
    if sound is :whooshes(count) { whooshes += count }
    if sound is :look(_) { whooshes = 0 }
  }

  suspicion = if looks_left == 1 and 2 * turns_left >= last_turn { 0.02 } else { 0.08 }
  rng.chance(suspicion * F64(whooshes))
}

// Prefers a pupil who hasn't just been caught.
pub fn choose_name(edit rng: Rng, heard: [Sound], pupils: [Seat]) -> Seat {
  just_caught = found_out(heard.last_items(5))
  suspects = pupils.filter(pupil => not just_caught.has(pupil))
  rng.choice(suspects) else rng.choice(pupils) else panic("a class has pupils")
}
