# Notes

## Open questions
- **May the substitute read the notebook?** The spec says that the notebook "reveals all", and also that nothing the substitute receives gives away who answered. Here the secret lasts until the bell, and then everyone gets the notebook, including the player who was in charge.
- **What if the substitute works it out?** One who turns around and sees a single pupil seated can guess whose voice comes next. That's left as fair play. Rule 3 means that what they receive would be the same if someone else had answered.
- **What if the pupil who's called is seated, and there's silence or a chorus?** The spec exposes "the absentee", and there isn't one. Here it's a false alarm, and no flight is lost.
- **Does "everyone gets a lesson in charge" include the computer pupils?** Here it does, so that someone who plays alone gets to fly too.

## What must always hold
1. I come back exactly when I said I would. Nothing brings me back early or keeps me out, not even being caught.
2. One voice passes, whoever it belongs to. Silence or several voices exposes the absentee who was called, and nobody else. Only a seated pupil has a voice, and only one.
3. Until the bell, nothing I receive as the substitute tells me who answered, or whose whoosh I heard.
4. The substitute turns around at most twice in a lesson, and catches everyone who is out.
5. A flight that's caught earns me nothing, one that isn't earns its full points, and a longer one earns far more.
6. Everyone gets exactly one lesson in charge, and computer pupils fill a small class.
7. Nobody can confer during a roll, or hold up the class by going quiet or leaving.
