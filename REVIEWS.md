# Reviews

## 2027-01-06, after `score` was added (e68a0fe)
No bug found.

### Tried, on the built server
- Twenty whole games at once, and three lessons of thirty players and twenty turns, with random flights, looks, voices and pauses. A separate model agreed with every whoosh count, bell scoreboard and winner, and with 5,814 replies to `score` in windows, calls, answers and pauses. In every break, `score` was the bell's text.
- Names in several scripts, names that are digits or commands, bad UTF-8, CRLF, lines of 256, 257 and 100,000 bytes, and forty people joining one room at once.
- A stranger at the door in a pause, a pause that runs out, a second pause after returning, a repeated vote, a tied vote that a departure tips, a game played alone, and a restart.
- Floods of blank lines, `help`, `score`, `set` and one endless line. Another room's windows closed at most 24 ms late, and the server held under 6 MB after each.

### For the owner to decide
Each of these was seen, and could hurt a player. All but the last follow from choices in NOTES.md.
1. **The substitute's `score` isn't the ticket's, even in their own row.** Ann types `fly 1` in turns 1 and 2, and Sub calls her to silence both times. In turn 3, Ann's `score` gives Sub 0 0 4 4, but Sub's gives Sub 0 0 2 2, with a line on what's left out. Sub and listeners also get 0 for all flying and answering. The ticket gives anyone the whole score, but that would show who answered, which SPEC.md forbids. Should the secret win, as it does now?
2. **Between games, anyone in a room can get a slower reader disconnected.** Every `set` is announced, even one that changes nothing, and whoever falls 256 KB behind is dropped. A newcomer sent `set turns 6` nonstop. In about 4 seconds, a player who was reading 1 MB a second got "You have fallen too far behind. Goodbye." One who read at full speed stayed, and was sent 10 MB. Should there be a limit on `set`?
3. **A pupil in the air can learn who covered for them.** Ann is out and is called, and Cy answers. Still in the air, Ann types `score` and reads Cy 0 2 0 2. The ticket's case 3 asks for this. Is it meant to reveal that before the notebook does?
4. **Half a line and then a minute's silence disconnects a player who has joined.** After `wh` with no newline, they got "You took too long. Goodbye." NOTES.md gives that limit only before a name. It would affect a client that sends each key as it's typed, and not a line-by-line one. Do such clients matter?
