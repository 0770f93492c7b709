// The reply to `help`, which is also part of the greeting.
import ./lesson { max_turns, min_turns }
import ./scoring { catch_points, chorus_penalty, cover_points, whole_class_points }

pub const text: Text = """

  Everyone takes a lesson as the substitute. The rest are boomerangs.
  As a boomerang:
    fly 3     Slip out for 3 turns. You can't come back early. If you aren't
              caught, you earn the turns squared: 1, 4, 9, 16, 25...
    here      Answer the roll, for anyone. ONE voice passes. Silence or two
              voices exposes the absentee. Saving someone earns {cover_points}, or {whole_class_points} if
              you're the only one left. Butting into a chorus costs {chorus_penalty}.
  As the substitute, you hear a whoosh for each trip out or in:
    call ann  Call a name. Each flight that you catch earns {catch_points}.
    call #3   Call a pupil by the number that your prompt shows.
    turn      Before you call, turn around and catch everyone who is out.
              You can do that twice in a lesson.
  Before a game, for the whole room:
    set turns 6    Give each lesson from {min_turns} to {max_turns} turns.
    set pace slow  Play at a slow, normal or fast pace.
  During a game:
    score     See the scoreboard after the last finished turn. Until the bell,
              only boomerangs see this lesson's flying and answering.
    pause     Pause before the next turn, for up to two minutes. You can do
              that once in a game.
    resume    Say that you're back from your pause.
    stop      In a break, vote to end the game. It takes more than half of
              the players, and nobody wins.
  At any time: who, help, quit

  """
