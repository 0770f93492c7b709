# Notes

## Open question
- Should there be a limit on joining a room, as there is on `set`? Outside a lesson, every arrival and departure is announced, so a program that comes and goes thousands of times a second can still leave a slow reader 256 KB behind, and get them disconnected. No ticket gives such a limit, so there's none.

## What must always hold
1. I come back exactly when I said I would. Nothing brings me back early or keeps me out, not even being caught.
2. One voice passes, whoever it belongs to. Silence or several voices exposes the absentee who was called, and nobody else. Only a seated pupil has a voice, and only one.
3. Until the bell, nothing I receive as the substitute tells me who answered, or whose whoosh I heard.
4. The substitute turns around at most twice in a lesson, and catches everyone who is out.
5. A flight that's caught earns me nothing, one that isn't earns its full points, and a longer one earns far more.
6. In a game that's played out, everyone gets exactly one lesson in charge, and only such a game has a winner. Computer pupils fill a small class.
7. Nobody learns who else has answered until the time is up, and nobody can hold up the class by going quiet or leaving, beyond the 120 seconds of a pause that they asked for.
8. As the substitute, I can call any pupil from an English keyboard, and the one who's called is the one whose number I typed.
9. Until the bell, nothing that I receive, as the substitute or as a pupil, depends on who has come to the door during the lesson.
10. A pause changes only the clock. It never interrupts a turn, the same moves give the same flights and points, and no seat gets two.
11. Every lesson has the turns and pace that the room had at `start`.
12. A vote ends a game only in a break, with a majority of the people in the room who have a seat.
13. Asking for the score changes no move, point or time, and nobody else can tell that I asked.
14. In a break, `score` shows exactly the scoreboard that the bell did.
15. Once I've joined, neither my silence nor anyone's `set` gets me disconnected, and if my network drops in a game, my name is soon free.
16. Names never change the order in which a line reads.

## Other rules
- A flight has to end by the bell, and its first turn is the one in which it's chosen. A pupil who lands may leave again at once.
- Pupils see whose seats are empty once the window closes, but never for how long. Seated pupils hear who answered when the time is up. Those in the air aren't told, though their `score` shows the same points as any pupil's, so they may learn from it who covered.
- The secret lasts until the bell. Then everyone reads the notebook, including the substitute.
- Working out a voice by elimination is fair play. Rule 3 means that the substitute would receive the same if someone else had answered. Signalling by having a prepared name leave isn't prevented.
- Silence or a chorus for a seated pupil is a false alarm, and no flight is lost.
- The substitute can turn around only before calling a name, and once in a turn. They may call any pupil, any number of times. If they call nobody in time, a name is picked for them.
- `call #3` does just what calling the third name in the register does, with the same refusals. The `#` is followed directly by one or two of the digits 0 to 9, and any other form gets "Pardon?". A number with no seat is refused without its leading zero, as in "#6 isn't in the register." `call 2` means the pupil whose name is 2.
- A flight is caught only once, but covering for a pupil who has been caught still earns points.
- In a lesson, `score` counts an answer or a catch once its turn's time for answering is up, and a flight once its last turn's is. After the last bell there's no game on, so it gets the prompt to start.
- In a lesson, the substitute's `score` has earlier lessons' totals and one catch for each pupil who has been found out, with 0 for flying and answering. From turn 2, a line below it says so. A second catch of one pupil waits for the bell, since it would show that the whooshes in between were that pupil's. A listener gets the same, since they could be the substitute on a second connection.
- Scores can be negative. A tie has several winners.
- The break lasts its time at the room's pace, unless every player who's still there is ready sooner, or a vote ends the game. If only listeners are left, it runs its full time.
- Each `set` that's accepted is announced to the whole room, even if it changes nothing, and the greeting's second line gives the settings too. A `set` in any other form gets "Pardon?", even during a game. A room keeps its settings from game to game, until it's empty.
- A room accepts at most 20 `set`s in any 10 real seconds, whoever sends them. A further one changes nothing and doesn't count, and only its sender reads "Not so fast. Try again in a few seconds." The other refusals come first, and don't count either. A room that empties forgets the count.
- `fly` takes 1 to 20 in a lesson of any length, and a flight past the bell is refused.
- A pause begins when the next turn's heading is due, which after a bell is just after the next lesson's opening lines. If the game ends first, there's none. Nobody is told who asked for it. It's part of its lesson, so newcomers wait at the door.
- Asking uses up the seat's pause, even if the request is then withdrawn by leaving. A `pause` that's typed during a pause uses up nothing.
- During a pause, a player's every move gets "The class is paused." and does nothing, except `resume` from one who is still awaited. Outside a pause, `resume` is refused, and doesn't withdraw a request.
- In a break, everyone in the room whose name is in the register is a player, whether they returned in it or waited at the door for the bell. They get the prompt to type `ready`, at the bell or as their greeting's last line, and may use their seat's pause if it's unused. They return with no vote and not ready. A return never lengthens a break, even one that has just been cut short.
- A vote is counted among those players, so computer pupils and anyone with no seat yet have none, and leaving can tip it. Votes lapse when the break ends. A vote isn't `ready`, and a player may do both. If one departure both carries the vote and leaves nobody reading, the game stops.
- A listener's `pause`, `resume` or `stop` gets "You're only listening for now.", even during a pause.
- People take charge in the order that they joined, and then each computer pupil takes a lesson too. Each of those has its own habits.
- The computer plays to the lesson's own bell, and tends to keep a look for its second half. A computer pupil's longest flight is a habit, which doesn't grow with the lesson.
- The computer's dice needn't be cryptographic. Each game has one generator, with a random seed.
- The computer plays for someone who leaves, including their lesson in charge. A room's game ends when the last person leaves.
- Whoever arrives between a lesson's opening lines and its bell is at the door until that lesson ends, even under their old name. Nobody else is sent anything when they come, type or go. `who` and the greeting leave out everyone at the door, except the reader, who comes last. Their name is still taken, and they count toward a full room.
- When a lesson ends, after its scoreboard and the lines about the break or the winners, everyone else reads "NAME has arrived." for each one who's still at the door, in the order that they came. The same follows the apology for an abandoned game. Any other arrival is announced at once, and so is the leaving of anyone who isn't at the door.
- Someone who arrives during a game hears only what the substitute hears until they have a seat. They get the one that has their name as soon as there's a break, or else a new one at the next lesson, and the last lesson in charge. If the last lesson has begun, or the register has 30 names, they wait for the next game.
- There's no chat, and there are no passwords. Anyone can enter a room, even during a game, or take a name that's free, along with its seat and score.
- A name is up to 20 letters or digits, in any script, and its case doesn't matter. An accent or a vowel sign that's a character of its own counts toward the 20. Each name has one spelling, in which ß is ss and İ is I, but a dotless ı after the first letter isn't I. Wattle, Mulga, Myrtle and Ash are the computer's.
- A player's or room's name with a right-to-left letter or an Arabic-Indic digit is sent with a left-to-right mark (U+200E) on each side, which takes no column. So is a name that's called and isn't in the register. The digits of other right-to-left scripts, such as N'Ko, count too, but not Persian ones, which are laid out as 0 to 9 are. The mark is ignored in a typed line, though it counts toward the 256 bytes.
- Names may look alike, as Ann does beside Аnn with a Cyrillic А.
- A first line that's a command, such as `help`, `score` or `call ann`, is never taken for a name. `score attic` isn't a command, so it joins the attic as Score.
- A connection is closed if it's silent for a minute before giving a name, or falls 256 KB behind. A player may take any time over a line, and hears the room meanwhile. A line over 256 bytes is refused.
- A client that has stopped reading can acknowledge no more once its own buffer is full, so it's then given up as one whose network has dropped is. Its connection is reset, with no goodbye.
- Nothing is saved, so stopping the server ends its games.
