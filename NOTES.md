# Notes

## Open questions
- **Does hurrying turn pages?** The spec doesn't say. There are two buttons: `hurry` types at full
  speed and stops at the end of a page, and `skip` turns the pages too. Neither answers a choice.
- **Are "names" the speakers' or the player's?** Both are supported: a speaker's name goes on a
  plate above the text, and `[name hero]` puts in a name that the game supplies.
- **What is "too long"?** A scene is too long if it takes more frames or more pages than its limits.
- **Who draws the portrait?** The spec gives the unit no portrait art. So a frame says whose face to
  show, its mood, and whether its mouth and eyes are open, and the game draws it.

## Rules that must always hold
1. No tile is reused while it is visible.
2. A frame never uses more tiles or more uploads than I allowed.
3. A word that fits on a line is never split, and no letter sticks out of the window.
4. Hurrying shows exactly the same letters, and fires each cue once.
5. Hurrying never answers a choice.
6. Unless I skip, no line leaves the window before I've pressed a button to say that I've read it.
7. I'm warned of exactly the scenes that run too long.
