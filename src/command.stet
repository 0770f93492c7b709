// What a player can type.
import ./lesson { Length, TurnCount }
import ./names
import ./timetable { Pace, Setting }

const default_room = "1a"

// A player's name and their room, which together identify a connection.
pub data Address { name: Text, room: Text }

// Whom the substitute asks for. A pupil's number is their place in the register, counted from 1.
pub type Callee = named(Text) | numbered(Size)

pub type Move = fly(Length) | here | call(Callee) | turn | ready | pause | resume | stop
pub type Command = set(Setting) | start | move(Move) | score | who | help | quit

// Reads a player's first line, which is NAME or NAME ROOM.
pub fn parse_address(line: Str) -> Address? {
  match line.words().list() {
    [name] => Address { name: try names.parse(name), room: default_room }
    [name, room] => Address { name: try names.parse(name), room: try names.parse(room) }
    else => none
  }
}

expect parse_address(" ann ") == Address { name: "Ann", room: "1a" }
expect parse_address("ann attic") == Address { name: "Ann", room: "Attic" }
expect parse_address(each("", "ann !", "a b c")) is none

pub fn parse(line: Str) -> Command? {
  match line.lower_ascii().words().list() {
    ["set", "turns", turns] => :set(:turns(try TurnCount.of(try turns.parse_digits(10))))
    ["set", "pace", pace] => :set(:pace(try Pace.from_name(pace)))
    ["start"] => :start
    ["fly", turns] => :move(:fly(try Length.of(try turns.parse_digits(10))))
    ["here"] | ["here!"] => :move(:here)
    ["call", word] => :move(:call(try parse_callee(word)))
    ["turn"] | ["turn", "around"] => :move(:turn)
    ["ready"] => :move(:ready)
    ["pause"] => :move(:pause)
    ["resume"] => :move(:resume)
    ["stop"] => :move(:stop)
    ["score"] => :score
    ["who"] => :who
    ["help"] => :help
    ["quit"] => :quit
    else => none
  }
}

fn parse_callee(word: Str) -> Callee? {
  digits = word.strip_prefix("#") else return :named(try names.parse(word))
  if digits.size > 2 { return none }
  :numbered(try digits.parse_digits(10))
}

expect parse(" WHO ") == :who
expect parse(each("score", "SCORE")) == :score
expect parse("fly 10") == :move(:fly(10))
expect parse("fly 20") == :move(:fly(20))
expect parse(each("here", "Here!")) == :move(:here)
expect parse(each("turn", "turn around")) == :move(:turn)
expect parse("ready") == :move(:ready)
expect parse("Pause") == :move(:pause)
expect parse("resume") == :move(:resume)
expect parse("stop") == :move(:stop)
expect parse("Call ZOË") == :move(:call(:named("Zoë")))
expect parse("call 2") == :move(:call(:named("2")))
expect parse(each("call #4", "CALL #04")) == :move(:call(:numbered(4)))
expect parse("call #99") == :move(:call(:numbered(99)))

expect parse("call {each("#", "# 3", "#100", "#003", "#+3", "#-3", "#a", "#٣", "＃3", "##3")}")
  is none

expect parse(each("", "whom", "who is it", "call", "here is Bo", "score bo")) is none
expect parse(each("fly", "fly 0", "fly -1", "fly 21", "fly 99999999999999999999999")) is none

expect parse("set turns 6") == :set(:turns(6))
expect parse("set turns 20") == :set(:turns(20))
expect parse("SET pace Slow") == :set(:pace(:slow))
expect parse(each("set", "set turns", "set turns 5", "set turns 21", "set turns +6")) is none
expect parse(each("set pace", "set pace quick", "set pace 6", "set turns 6 pace slow")) is none
