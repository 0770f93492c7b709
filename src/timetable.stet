// What a room can choose before a game: how many turns a lesson has, and how long each phase lasts.
import ./lesson { TurnCount, usual_turns }

// Each time is in beats. The window and the answers always take their full time. If they ended once
// everyone had typed, the substitute could learn something from the clock.
pub table Pace | window: Size | call: Size | computer_call: Size | answer: Size | break_time: Size {
  slow         | 14           | 24         | 6                   | 8            | 80
  normal       | 7            | 12         | 3                   | 4            | 40
  fast         | 4            | 8          | 2                   | 3            | 20
}

// A pace's times, in the order of the table's columns.
spec fn times(pace: Pace) -> [Int] {
  [pace.window, pace.call, pace.computer_call, pace.answer, pace.break_time]
}

claim times(:normal) == [7, 12, 3, 4, 40] and times(:fast) == [4, 8, 2, 3, 20]
claim every at in 0..5 { times(:slow)[at] == 2 * times(:normal)[at] }

pub data Timetable { turns: TurnCount = usual_turns, pace: Pace = :normal }

pub type Setting = turns(TurnCount) | pace(Pace)

pub fn Timetable.set(edit self, setting: Setting) {
  match setting {
    :turns(turns) => @turns = turns
    :pace(pace) => @pace = pace
  }
}
