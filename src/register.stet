// Who is in the class, whose lesson it is, and the scores so far. A player keeps their seat for the
// whole game, and the players take charge in the order of their seats.
import ./command { Callee }
import ./computer { Character }
import ./lesson { Seat }

const min_class_size = 5
pub const max_class_size = 30

pub type Register {
  pub readonly names: List<Text>,
  pub readonly scores: List<Int>,
  pub readonly in_charge: Seat,
}
  claim 5 <= @names.size and @scores.size == @names.size and @in_charge < @names.size

  // Nobody has two seats, which would give them two lessons in charge.
  claim are_different(@names)

  // Nobody loses their seat, and the lesson in charge never skips a seat or goes back.
  claim every method {
    old @names.size <= @names.size
      and @names[..old @names.size] == old @names
      and old @in_charge <= @in_charge <= old @in_charge + 1
  }

pub spec fn are_different(names: [Text]) -> Bool {
  every later in 0..names.size {
    every earlier in 0..later { names[earlier] != names[later] }
  }
}

// True if no two people have the same name, and none has a computer pupil's.
pub spec fn can_share_a_class(people: [Text]) -> Bool {
  are_different(people) and every name in people {
    every character: Character { name != character.title }
  }
}

pub fn Register.new(people: [Text]) -> Register {
  require not people.is_empty()
  proved require can_share_a_class(people)

  claim result.names.size == max(people.size, 5) and result.names[..people.size] == people
  claim result.in_charge == 0 and every score in result.scores { score == 0 }

  var names = copy people
  for at in 0..min_class_size - people.size { names.push(Character.all[at].title) }

  Register { scores: List.filled(names.size, 0), names, in_charge: 0 }
}

pub fn Register.seat_of(self, name: Str) -> Seat? { @names.find_where(each => each == name) }

pub fn Register.seated_among(self, people: [Text]) -> List<Text> {
  people.filter(name => @names.has(name))
}

pub fn Register.seat_of_callee(self, callee: Callee) -> Seat? {
  match callee {
    :named(name) => @seat_of(name)
    :numbered(number) => if 1 <= number <= @names.size { number - 1 } else { none }
  }
}

// Gives a latecomer the last seat, if they have none and there's room.
pub fn Register.admit(edit self, name: Str) {
  claim @in_charge == old @in_charge
  claim if not (old @names).has(name) and old @names.size < 30 {
    @names == old @names + [name] and @scores == old @scores + [0]
  } else {
    self == old self
  }

  if @seat_of(name) is none and @names.size < max_class_size {
    @names.push(name)
    @scores.push(0)
  }
}

pub fn Register.award(edit self, seat: Seat, points: Int) {
  claim @in_charge == old @in_charge and @names == old @names
  claim @scores == (old @scores).with_item_at(seat, (old @scores)[seat] + points)

  @scores[seat] += points
}

pub fn Register.has_everyone_taught(self) -> Bool {
  claim result == every seat in 0..@names.size { seat <= @in_charge }

  @in_charge == @names.size - 1
}

pub fn Register.hand_over(edit self) {
  require not @has_everyone_taught()

  claim @in_charge == old @in_charge + 1 and @names == old @names and @scores == old @scores

  @in_charge += 1
}

pub fn Register.leaders(self) -> List<Text> {
  // The leaders are those whom nobody has outscored.
  claim every name: Text {
    result.has(name) == any seat in 0..@names.size {
      @names[seat] == name and every score in @scores { score <= @scores[seat] }
    }
  }

  var leaders = List<Text>()
  for seat, name in @names {
    if @scores[seat] == @scores.max() { leaders.push(name) }
  }

  leaders
}
