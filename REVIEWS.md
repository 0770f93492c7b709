# Reviews

## 2027-01-06, after `score` was added (e68a0fe)
No bug found.

### Tried, on the built server
- Twenty whole games at once, and three lessons of thirty players and twenty turns, with random flights, looks, voices and pauses. A separate model agreed with every whoosh count, bell scoreboard and winner, and with 5,814 replies to `score` in windows, calls, answers and pauses. In every break, `score` was the bell's text.
- Names in several scripts, names that are digits or commands, bad UTF-8, CRLF, lines of 256, 257 and 100,000 bytes, and forty people joining one room at once.
- A stranger at the door in a pause, a pause that runs out, a second pause after returning, a repeated vote, a tied vote that a departure tips, a game played alone, and a restart.
- Floods of blank lines, `help`, `score`, `set` and one endless line. Another room's windows closed at most 24 ms late, and the server held under 6 MB after each.

### For the owner to decide
Each of these was seen, and could hurt a player. All but the last follow from choices in NOTES.md.
1. **The substitute's `score` isn't the ticket's, even in their own row.** Ann types `fly 1` in turns 1 and 2, and Sub calls her to silence both times. In turn 3, Ann's `score` gives Sub 0 0 4 4, but Sub's gives Sub 0 0 2 2, with a line on what's left out. Sub and listeners also get 0 for all flying and answering. The ticket gives anyone the whole score, but that would show who answered, which SPEC.md forbids. Should the secret win, as it does now?
2. **Between games, anyone in a room can get a slower reader disconnected.** Every `set` is announced, even one that changes nothing, and whoever falls 256 KB behind is dropped. A newcomer sent `set turns 6` nonstop. In about 4 seconds, a player who was reading 1 MB a second got "You have fallen too far behind. Goodbye." One who read at full speed stayed, and was sent 10 MB. Should there be a limit on `set`?
3. **A pupil in the air can learn who covered for them.** Ann is out and is called, and Cy answers. Still in the air, Ann types `score` and reads Cy 0 2 0 2. The ticket's case 3 asks for this. Is it meant to reveal that before the notebook does?
4. **Half a line and then a minute's silence disconnects a player who has joined.** After `wh` with no newline, they got "You took too long. Goodbye." NOTES.md gives that limit only before a name. It would affect a client that sends each key as it's typed, and not a line-by-line one. Do such clients matter?

## 2027-01-06, a second look (7ed1f37)
No bug found. This review looked at the computer's play, comings and goings, and connections that fail.

### Tried, on the built server
- 57 whole games at once (742 lessons), with some 8,000 arrivals and as many departures, by `quit`, a close or a reset. Nine reached thirty seats, and in three of those the computer played all but one. A separate checker found that every notebook agreed with the whooshes, looks, verdicts, scoreboards and winners. Each seat taught once, a pupil who stayed for a lesson had just their own moves in its chart, the substitute and listeners got only the kinds of line that they may, and no name stayed taken afterward.
- First lines that resemble HTTP, telnet or a command, names that fold into a computer pupil's, and lines of 255 to 258 bytes that are split at the line ending.
- 3,000 rooms at once, and a flood of `set` at 29 players who don't read. A watched room's 4-second windows stayed within 0.06 seconds of that, and the server under 65 MB.
- Freezing the server during a flight, stopping it during a pause, and a listener left alone with a full register.

### For the owner to decide
Each of these was seen, and could hurt a player. The four questions above are still open.
1. **A player whose network drops is locked out for about a whole game.** Ann and Bo start a game with the usual settings, and in turn 1 Bo's socket begins to drop every packet, as if his Wi-Fi had gone. On a new connection, `bo` got "That name is taken." for almost 16 minutes, until lesson 5 of 5. Nobody read "Bo has gone home." until then, so the computer didn't take over, even for his lesson in charge. Between games it took just over 3 minutes. Should a dead connection be given up sooner?
2. **One player can stop a game after the others reconnect.** In a break, Bo and Cy each leave and come straight back. Bo's `ready` and `stop` get "You're only listening for now." Ann's `stop` then gives "(1 of 1 player)" and ends the game, with all three in the room. NOTES.md gives listeners no vote. Should someone who has returned to their seat count?
3. **A name can still carry a message into a lesson, by leaving.** Ann also joins as `AnnAnswered` before `start`. Sub calls her, she types `here`, and her second connection quits. Before the time is up, Sub reads "Annanswered has gone home." It takes a seat for each message, and everyone sees the name beforehand. Is that as harmless as a pause that's used as a signal?
4. **Right-to-left names can scramble the prompt and the scoreboard.** With the pupils שרה, דן and Bo, the prompt's `#2 NAME, #3 NAME, #4 Bo` is laid out as `#2 #4 ,NAME #3 ,NAME Bo`, and those two pupils' rows run backward, with the total first. The bytes are in the right order. This was seen by passing the server's lines through FriBidi, and not in a terminal. Do terminals that reorder such text matter?
