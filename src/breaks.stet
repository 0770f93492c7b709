// The break between lessons. It's cut short once every player has finished with the notebook, and
// it ends the game if most of them vote to stop. `players` are those who are in the room now and
// have a seat, and only they count.
import ./command { Move }
import ./narration
import ./post { Post }
import ./timetable { Pace }

// Each lesson begins with a new one, which is unused until its bell.
pub type Break {
  pub readonly ready: Set<Text> = Set(),
  pub readonly votes: Set<Text> = Set(),
  pub readonly is_cut_short: Bool = false,
}

pub fn Break.new() -> Break { Break {} }

pub fn begin(edit post: Post, audience: [Text], players: [Text], next_in_charge: Str, pace: Pace) {
  post.tell_all(audience, narration.next_in_charge(next_in_charge))
  post.tell_all(players, narration.ready_prompt)
  post.alarm = :set(pace.break_time)
}

pub fn Break.finish_reading(edit self, edit post: Post, players: [Text], name: Str) {
  was_reading = @ready.add(name)
  if not @is_everyone_ready(players) {
    readers = players.filter(player => not @ready.has(player))
    post.tell(name, narration.still_reading(readers))
  } else if was_reading {
    @cut_short(edit post)
  }
}

pub fn Break.vote(edit self, edit post: Post, audience: [Text], players: [Text], name: Str) {
  if not @votes.add(name) { return post.tell(name, narration.already_voted) }

  post.tell_all(audience, narration.vote(name, @vote_count(players), players.size))
  if @has_majority(players) { close_early(edit post, audience) }
}

// `name` has just left `players`, which may carry the vote or leave nobody reading.
pub fn Break.note_departure(
  edit self,
  edit post: Post,
  audience: [Text],
  players: [Text],
  name: Str,
) {
  if @has_majority(players) {
    close_early(edit post, audience)
  } else if not @ready.has(name) and @is_everyone_ready(players) {
    @cut_short(edit post)
  }
}

pub fn Break.note_return(edit self, name: Str) {
  _ = @ready.swap_remove(name)
  _ = @votes.swap_remove(name)
}

pub fn Break.has_majority(self, players: [Text]) -> Bool { 2 * @vote_count(players) > players.size }

fn Break.vote_count(self, players: [Text]) -> Size { players.count(player => @votes.has(player)) }

// If there are only listeners, they get the whole break to read in.
fn Break.is_everyone_ready(self, players: [Text]) -> Bool {
  not players.is_empty() and players.all(player => @ready.has(player))
}

// Setting this alarm again would put it off, and someone could keep returning to do that.
fn Break.cut_short(edit self, edit post: Post) {
  if not @is_cut_short { post.alarm = :set(0) }
  @is_cut_short = true
}

fn close_early(edit post: Post, audience: [Text]) {
  post.tell_all(audience, narration.closing_early)
  post.alarm = :cancel
}

// ---- What the game claims about its breaks ----

// True if more of the players have voted to stop than haven't.
pub spec fn Break.is_carried(self, players: [Text]) -> Bool {
  players.count(player => @votes.has(player)) > players.count(player => not @votes.has(player))
}

spec fn Break.is_anyone_reading(self, players: [Text]) -> Bool {
  any player in players { not @ready.has(player) }
}

// True if the last reader has just finished and cut the break short, which can happen only once.
pub spec fn ends_the_reading(
  before: Break,
  players_before: [Text],
  after: Break,
  players_after: [Text],
) -> Bool {
  before.is_anyone_reading(players_before)
    and not after.is_anyone_reading(players_after)
    and not before.is_cut_short
    and after.is_cut_short
}

// The only vote that's added is a player's own `stop` in a break, and that always counts.
pub spec fn follows_move(
  before: Break,
  after: Break,
  may_vote: Bool,
  name: Str,
  move: Move,
) -> Bool {
  every voter: Text {
    after.votes.has(voter)
      == (before.votes.has(voter) or (voter == name and may_vote and move is :stop))
  }
}

// Someone who returns isn't ready and has no vote, and everyone else's vote stands.
pub spec fn follows_return(before: Break, after: Break, name: Str) -> Bool {
  not after.ready.has(name) and every voter: Text {
    after.votes.has(voter) == (before.votes.has(voter) and voter != name)
  }
}
