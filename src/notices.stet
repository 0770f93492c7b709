// Every line that a connection or a room says, apart from the help text. A game's lines are in
// src/narration.stet.
import ./help
import ./names { listed }
import ./timetable { Timetable }

// ---- Giving a name ----

pub const title = "ROLL CALL FOR BOOMERANGS"

pub const name_prompt =
  "What's your name? For a room of your own, add its name too, as in: ann attic"

pub const not_in_a_room = "You aren't in a room yet."

pub const not_a_name: Text =
  "A name is one word of up to {names.max_length} letters or digits. Try again."

pub const name_taken = "That name is taken. Try another."
pub const room_full = "That room is full. Type your name and another room's."

// ---- In a room ----

pub const start_prompt = "> When everyone is here, type: start"
pub const play_again_prompt = "> To play again, type: start"
pub const game_under_way = "A game is under way. Listen at the door until there's a seat for you."
pub const already_started = "The game has already started."
pub const too_many_sets = "Not so fast. Try again in a few seconds."
pub const pardon = "Pardon? For the commands, type: help"
pub const too_long = "That line is too long."

pub const apology: Text =
  "Sorry, the server made a mistake, and this game can't go on.\n{start_prompt}"

pub fn greeting(name: Str, people: [Text], room: Str, timetable: Timetable) -> Text {
  "Hello, {name}. {company(people)}\n{settings(room, timetable)}\n{help.text}"
}

pub fn company(people: [Text]) -> Text { "In the room: {listed(people)}." }

pub fn settings(room: Str, timetable: Timetable) -> Text {
  "Room {room}: {timetable.turns} turns a lesson, at {timetable.pace.name} pace."
}

pub fn arrival(name: Str) -> Text { "{name} has arrived." }

pub fn departure(name: Str) -> Text { "{name} has gone home." }

// ---- A connection's last line ----

pub const farewell = "Goodbye. You'll be back."
pub const school_full = "The school is full. Try again later."
pub const school_closing = "The school is closing. Goodbye."
pub const too_slow_goodbye = "You took too long. Goodbye."
pub const too_long_goodbye = "That line is too long. Goodbye."
pub const too_far_behind = "You have fallen too far behind. Goodbye."
