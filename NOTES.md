# Notes

## What must always hold
1. I come back exactly when I said I would. Nothing brings me back early or keeps me out, not even being caught.
2. One voice passes, whoever it belongs to. Silence or several voices exposes the absentee who was called, and nobody else. Only a seated pupil has a voice, and only one.
3. Until the bell, nothing I receive as the substitute tells me who answered, or whose whoosh I heard.
4. The substitute turns around at most twice in a lesson, and catches everyone who is out.
5. A flight that's caught earns me nothing, one that isn't earns its full points, and a longer one earns far more.
6. In a game that's played out, everyone gets exactly one lesson in charge, and only such a game has a winner. Computer pupils fill a small class.
7. Nobody learns who else has answered until the time is up, and nobody can hold up the class by going quiet or leaving, beyond the 120 seconds of a pause that they asked for.
8. As the substitute, I can call any pupil from an English keyboard, and the one who's called is the one whose number I typed.
9. Until the bell, nothing that I receive, as the substitute or as a pupil, depends on who has come to the door during the lesson.
10. A pause changes only the clock. It never interrupts a turn, the same moves give the same flights and points, and no seat gets two.
11. Every lesson has the turns and pace that the room had at `start`.
12. A vote ends a game only in a break, with a majority of the people in the room who have a seat.
13. Asking for the score changes no move, point or time, and nobody else can tell that I asked.
14. In a break, `score` shows exactly the scoreboard that the bell did.
15. Once I've joined, neither my silence nor anyone's `set` gets me disconnected, and if my network drops in a game, my name is soon free.
16. Names never change the order in which a line reads.

## Other rules
These are the ones that neither SPEC.md nor README.md gives.

### In a lesson
- **Flights.** `fly` takes 1 to 20. A flight's first turn is the one in which it's chosen, and one that wouldn't end by the bell is refused. A pupil who lands may leave again at once. A flight is caught only once, but covering for a pupil who has been caught still earns points.
- **Calling.** The substitute may call any pupil, any number of times, and turn around once in a turn, before calling. If they call nobody in time, a name is picked for them. Silence or a chorus for a seated pupil is a false alarm, and no flight is lost.
- **Numbers.** `call #3` does just what calling the third name does, with the same refusals, and `call 2` means the pupil whose name is 2. The `#` is followed directly by one or two of the digits 0 to 9, and any other form gets "Pardon?". A number with no seat is refused without its leading zero.
- **What pupils know.** They see whose seats are empty once the window closes, but never for how long. Seated pupils hear who answered when the time is up. Those in the air aren't told, though they may learn it from `score`.
- **What the substitute knows.** Rule 3 means that they would receive the same if someone else had answered. They may still work out a voice by elimination, or be signalled to by a prepared name that leaves.
- **The score.** From turn 2, a line below the substitute's or a listener's `score` says what it leaves out. A second catch of one pupil waits for the bell, since it would show that the whooshes in between were that pupil's. After the last bell, `score` gets the prompt to start. Scores can be negative, and a tie has several winners.

### In a game
- **Taking charge.** People take charge in the order that they joined, and then each computer pupil does.
- **The computer.** Each computer pupil has its own habits. In charge, it tends to keep a look for the lesson's second half. It plays for someone who leaves, including their lesson in charge, until the last person leaves and the game ends.
- **The pause.** It begins when the next turn's heading is due, which after a bell is just after the next lesson's opening lines. If the game ends first, there's none. Asking uses up the seat's pause, even if leaving then withdraws the request. Outside a pause, `resume` is refused, and withdraws nothing. During one, a player's every move gets "The class is paused." and does nothing, except `resume` from one who is still awaited.
- **The break and its votes.** Everyone in the room whose name is in the register is a player in the break, and is prompted to type `ready`, at the bell or as their greeting's last line. Someone who returns isn't ready, may use their seat's pause if it's unused, and never lengthens the break, even one that has just been cut short. If only listeners are left, it runs its full time. A vote isn't `ready`, and a player may do both. A departure can carry the vote, and then the game stops even if it also leaves nobody reading.
- **Latecomers.** Until they have a seat, they're listeners. They hear only what the substitute hears, since they could be the substitute on a second connection, and their every move gets "You're only listening for now.", even during a pause. They get the seat that has their name, with its score, as soon as there's a break. Otherwise they get a new one at the next lesson, and the last lesson in charge. If the last lesson has begun, or the register has 30 names, they wait for the next game.

### In a room
- **The door.** Whoever arrives between a lesson's opening lines and its bell is at the door, even during a pause or under their old name. Nobody else is sent anything when they come, type or go. `who` and the greeting leave out everyone at the door, except the reader, who comes last. Their name is still taken, and they count toward a full room. Those who are still there are announced in the order that they came, after all of the bell's lines or the apology for an abandoned game. Any other arrival or departure is announced at once.
- **`set`.** Each one that's accepted is announced to the whole room, even if it changes nothing, and the greeting's second line gives the settings too. Any other form gets "Pardon?", even during a game. One that's over the room's limit changes nothing, and only its sender reads "Not so fast. Try again in a few seconds." The other refusals come first. Only accepted ones count toward the limit, whoever sends them, and a room that empties forgets the count.

### On a connection
- **Names.** A name is up to 20 letters or digits, in any script, and its case doesn't matter. An accent or a vowel sign that's a character of its own counts toward the 20. Each name has one spelling, in which ß is ss and İ is I, but a dotless ı after the first letter isn't I. Wattle, Mulga, Myrtle and Ash are the computer's. A first line that's a command is never taken for a name, but `score attic` isn't a command, so it joins the attic as Score.
- **Right-to-left names.** A player's or room's name with a right-to-left letter or digit is sent with a left-to-right mark (U+200E) on each side, which takes no column. So is a name that's called and isn't in the register. Arabic-Indic and N'Ko digits count, but not Persian ones, which are laid out as 0 to 9 are. The mark is ignored in a typed line.
- **Limits.** A line over 256 bytes, counting any marks, is refused. Before a name has been given, that closes the connection, and so does a minute's silence. A player who is partway through a line still hears the room. One who falls 256 KB behind is told so and disconnected. A client that has stopped reading acknowledges nothing once its own buffer is full, so it's then given up as if its network had dropped, with a reset and no goodbye.
