// One classroom: the people who are connected to it, and their game.
import random
import rate_limit { Window, WindowLimit }
import ./command { Command }
import ./computer
import ./game { Game }
import ./help
import ./narration
import ./notices
import ./post { Post, as_line }
import ./register { can_share_a_class, max_class_size }
import ./timetable { Setting, Timetable }

// Each `set` is announced, so a flood of them would leave a slow reader too far behind to stay.
const set_limit = WindowLimit { n: 20, per: 10s }

pub type Room {
  name: Text,
  timetable: Timetable = Timetable {},
  recent_sets: Window = Window.new(),
  pub readonly members: List<Text> = [],  // everyone who is connected, in the order that they came
  // The members who came during this lesson. A name could be a hint, so nobody else is told of them
  // until it ends.
  at_door: List<Text> = [],
  game: Game? = none,
}
  claim can_share_a_class(@members)
  claim @recent_sets.is_well_formed(set_limit)

  // A game has the timetable that the room had at `start`, and nobody can change it until it's
  // over.
  claim if @game is some(game) { game.timetable == @timetable }
  claim every method { old @game is none or @timetable == old @timetable }

  // Nothing that a person types or does ends a game during a lesson.
  claim every method except [ring, abandon_game] {
    if (old self).is_in_lesson() { @is_in_lesson() }
  }

  // Only a lesson has anyone at its door, and they don't play in it.
  claim @at_door.is_empty() or @is_in_lesson()
  claim if @game is some(game) {
    every player in game.players { @members.has(player) and not @at_door.has(player) }
  }

  // In a break, everyone in the room who has a seat is a player, so a vote is counted among them
  // all.
  claim if @game is some(game) and game.is_in_break() {
    every name in @members { game.players.has(name) == game.has_seat_for(name) }
  }

  // Nobody is let in while the lesson lasts.
  claim every method {
    if @is_in_lesson() {
      every name in old @at_door { @at_door.has(name) or not @members.has(name) }
    }
  }

spec fn Room.is_in_lesson(self) -> Bool { @game is some(game) and not game.is_in_break() }

spec fn Room.inside(self) -> [Text] { all_but(@at_door, @members) }

spec fn all_but(left_out: [Text], people: [Text]) -> [Text] {
  people.filter(name => not left_out.has(name))
}

// True if the game and the people inside are just as they were.
spec fn is_undisturbed(before: Room, after: Room) -> Bool {
  identical(after.game, before.game) and after.inside() == before.inside()
}

// True if the alarm is as it was, and nobody but `name` has been sent anything.
spec fn tells_only(name: Str, before: Post, after: Post) -> Bool {
  after.alarm == before.alarm and every reader: Text {
    reader == name or after.sent_to(reader) == before.sent_to(reader)
  }
}

pub type JoinRefusal = name_taken | room_full

pub fn Room.new(name: Str) -> Room { Room { name } }

pub fn Room.join(edit self, edit post: Post, name: Str) fails JoinRefusal {
  // Whoever arrives during a lesson is at the door, and nobody else can tell.
  claim if (old self).is_in_lesson() {
    is_undisturbed(old self, self)
      and tells_only(name, old post, post)
      and (fails or @at_door.has(name))
  }

  if @members.has(name) or computer.character_named(name) is not none {
    fail JoinRefusal.name_taken
  }

  if @members.size >= max_class_size { fail JoinRefusal.room_full }

  @members.push(name)
  prompt: Str = if edit @game is some(game) {
    if not game.is_in_break() { @at_door.push(name) }
    if game.arrive(name) { narration.ready_prompt } else { notices.game_under_way }
  } else {
    notices.start_prompt
  }

  if not @at_door.has(name) { announce_arrivals(edit post, @members, [name]) }
  post.tell(name, notices.greeting(name, @seen_by(name), @name, @timetable))
  post.tell(name, prompt)
}

pub fn Room.leave(edit self, edit post: Post, name: Str) {
  claim if (old @at_door).has(name) { is_undisturbed(old self, self) and post == old post }

  @members.retain(member => member != name)
  if @at_door.has(name) {
    @at_door.retain(member => member != name)
    proof leaving_keeps_inside(old @members, old @at_door, name)
  } else {
    post.tell_all(@members, notices.departure(name))
  }

  if edit @game is some(game) { game.leave(edit post, @members, name) }
  @end_game_if_over(edit post)
}

pub fn Room.obey(edit self, edit post: Post, name: Str, command: Command, now: MonotonicTime) {
  claim if (old @at_door).has(name) {
    identical(self, old self) and tells_only(name, old post, post)
  }

  // Asking for the score changes nothing, and nobody else can tell.
  claim if command is :score {
    identical(self, old self) and tells_only(name, old post, post)
  }

  claim if command is :score and @game is some(game) {
    post.sent_to(name) == (old post).sent_to(name) + as_line(game.score_for(name))
  }

  // Between games and within its limit, `set` changes just what it names. Nothing else changes the
  // timetable.
  spec may_set = (old @game) is none and (old @recent_sets).remaining(set_limit, now) > 0
  claim @timetable == match command {
    :set(:turns(turns)) if may_set => Timetable { ..old @timetable, turns }
    :set(:pace(pace)) if may_set => Timetable { ..old @timetable, pace }
    else => old @timetable
  }

  claim if command is :set(_) and not may_set { tells_only(name, old post, post) }

  match command {
    :set(setting) => @set(edit post, name, setting, now)
    :start => {
      if @game is not none { return post.tell(name, notices.already_started) }
      @game = Game.start(edit post, @members, random.new(Random.bytes(8).load_le64(0)), @timetable)
    }
    :move(move) => {
      edit game = @game else return post.tell(name, notices.start_prompt)
      game.play(edit post, @members, name, move)
      @end_game_if_over(edit post)
    }
    :score => {
      game = @game else return post.tell(name, notices.start_prompt)
      post.tell(name, game.score_for(name))
    }
    :who => post.tell(name, notices.company(@seen_by(name)))
    :help => post.tell(name, help.text)
    :quit => {}  // The connection ends, and that calls `leave`.
  }
}

fn Room.set(edit self, edit post: Post, name: Str, setting: Setting, now: MonotonicTime) {
  if @game is not none { return post.tell(name, notices.already_started) }

  decision = @recent_sets.try_take(set_limit, now)
  proof rate_limit.take_keeps_well_formed(old @recent_sets, @recent_sets, set_limit, now, 1)
  if decision is :wait(_) { return post.tell(name, notices.too_many_sets) }

  @timetable.set(setting)
  post.tell_all(@members, notices.settings(@name, @timetable))
}

// Called when the alarm that the game last asked for goes off.
pub fn Room.ring(edit self, edit post: Post) {
  edit game = @game else panic("only a game sets an alarm")
  game.ring(edit post, @members)
  if game.is_in_break() {
    announce_arrivals(edit post, @members, replace(edit @at_door, []))
  }

  @end_game_if_over(edit post)
}

fn Room.end_game_if_over(edit self, edit post: Post) {
  claim if old @game is some(game) { (@game is none) == game.is_over() }

  if @game is some(game) and game.is_over() {
    @game = none
    post.tell_all(@members, notices.play_again_prompt)
  }
}

pub fn Room.abandon_game(edit self, edit post: Post) {
  @game = none
  post.tell_all(@members, notices.apology)
  announce_arrivals(edit post, @members, replace(edit @at_door, []))
}

fn announce_arrivals(edit post: Post, members: [Text], newcomers: [Text]) {
  for name in newcomers {
    post.tell_all(members.filter(member => member != name), notices.arrival(name))
  }
}

// A reader at the door is listed last, having come after everyone who is inside.
fn Room.seen_by(self, reader: Str) -> List<Text> {
  claim if not @at_door.has(reader) { result == @inside() }
  claim every name in result { name == reader or not @at_door.has(name) }

  @members.filter(member => member == reader or not @at_door.has(member))
}

proof fn leaving_keeps_inside(members: [Text], at_door: [Text], name: Str) {
  require at_door.has(name)

  claim all_but(at_door.filter(other => other != name), members.filter(other => other != name))
    == all_but(at_door, members)

  if members.size > 0 {
    leaving_keeps_inside(members[..members.size - 1], at_door, name)
  }
}
