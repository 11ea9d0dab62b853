# Reviews

## 2027-01-08, at 7659b7e

**No bug found.** Below, `~` stands for U+00AD, and a slash marks a new line in the window.

### What I tried
All of it went through a separate program that had added the package.

- 61,000 random fonts, windows and one-scene scripts, against a new model in Python. They mixed soft
  hyphens, unbreakable spaces, tags, escapes, names, titles and options, with blank glyphs and pools and
  uploads near the smallest allowed. About 44,000 were accepted, and were played at four paces, with
  restarts and changes of names part way. The pixels, speaker and mood at every cue, prompt and choice
  matched, as did cursor rows, frame counts, warnings and reasons for refusal.
- About 60 odd scripts and font sheets: broken tags, numbers out of range, text that looks like a
  command or a comment, repeated scenes and letters, byte order marks, and sheets that are cut short.
- 8 MB scripts that repeat one thing, such as letters, soft hyphens, joined words, cues or pages, and
  100,000 scenes with a font of 20,000 letters and 100,000 changes of names. None panicked. The slowest,
  2.7 million one-letter pages, took 1.8 s to read, lay out and time twice.

I only read the code for blips, blinking, `Beeper` and the search for loops.

### For the owner to decide
None of these breaks a written rule, but a translator could meet each. Unless it says otherwise, each
uses the pocket font in a window 16 tiles wide.

1. **A soft hyphen after a real one shows two hyphens, with no warning.**
   `Donaudampfschiff-~Kapitänsmütze` shows "Donaudampfschiff--" / "Kapitänsmütze". Without the soft
   hyphen, the second half is cut, since lines don't break at ordinary hyphens. So there's no way to
   mark a compound's own hyphen as a place where it may be split.
2. **A cut can fall on a soft hyphen and show none.** On a line of six characters, `aaaaaa~bbb` shows
   "aaaaaa" / "bbb", which reads as two words. It's warned of.
3. **Soft hyphens can't quiet the warning of joined words.**
   `Donau~dampf~schiff~fahrts~gesell~schaft\ !` shows "Donaudampfschifffahrts-" / "gesellschaft !", just
   as wanted, but is still warned of as "broken at a space".
4. **A long chain of `@goto`s isn't warned of,** as the owner has already settled. Twenty scenes of
   `[pause 1700]` play for 34,000 frames with no stop and no warning.
5. **A comment with no space after `@say` becomes the mood.** `@say p //sad` gives the mood `//sad`.
6. **The pocket font lacks `º`, `ª`, `‚` and U+202F,** which Spanish, Portuguese, German and French
   text can have. Such text is refused, and the letter is named.

### Where the claims said less than README.md
The code is right in each case. In a scratch copy, each of these slips left every claim proved, and
failed the tests. README.md now calls these three only tested.

- An added hyphen is drawn at the line's right edge, and isn't tied to the letter before it.
- `set_name` restarts the scene that's playing.
- `measure` and `warnings` leave out a scene's first frame.

## 2027-01-08, a second review, at d429e0b

**No bug found.** I looked where the review above didn't, and didn't check README.md's list of proofs again.

### What I tried
All but the demo went through separate programs that had added the package.

- 16,000 random scripts of up to seven linked scenes, against a new model in Python, for 7.9 million
  frames. They had random buttons, restarts and changes of names, and units were copied and later put
  back, as a saved game would be. Every frame matched in its status, scroll, count of uploads, portrait,
  blink, blip, cue, cursor and answer, and in checksums of `Screen`'s pixels and `Beeper`'s samples. So did
  the warnings of 9,756 loops. The model takes the timings and notes that no page gives from the code.
- 500 more of those in a caller's release, and in its JavaScript build. Both matched the native build.
- 300,000 scenes linked in six ways, and as many names, speakers, options or longest pauses, with all the
  names changed at once. No call took half a second in a native build, or 7 s in JavaScript.
- Four tasks with copies of one unit, each making a million restarts, accepted changes and refused
  changes, in titles and pages. They agreed with one that ran alone, and memory stayed at 1.5 MB.
- The demo, in a terminal and in a pipe. Both save the same valid WAV file.

### For the owner to decide
None of these breaks a written rule, and none is warned of. Each uses the pocket font in a window 16 tiles
wide, with a speaker `p`. Commas part a script's lines.

1. **A tag with a space or a line's end after it can act a page early.** In a window one line high,
   `The ferry left an hour ago.`, `[mood angry][cue slam]`, `Scoundrel!` changes the face and fires the
   cue while the first sentence waits to be read. With `[mood angry][cue slam]Scoundrel!`, both wait for
   the page to turn. README.md doesn't tell translators of the difference.
2. **A question can leave before its options come, though there's room for both.** That happens with
   `Will you row?`, `@say p sad` and then the options, and with a page of just `[cue music]` before them.
3. **A speaker doesn't carry on into the next scene.** `@say p sad`, `@goto t`, `@scene t`, `Bye` ignores
   the `@say`, and shows "Bye" as narration. Neither README.md nor NOTES.md says that a scene starts so.
4. **A portrait never blinks in short turns,** even if they're all one speaker's. Eight of `@say p`,
   `Hello there, friend.`, at a second each, had no blink.
5. **A script whose lines end in CR alone is read as one line.** If it starts with a comment, it's
   accepted with no scenes, and nothing fails until `start`.
6. **An option can be blank.** One whose text is just a soft hyphen is offered as an empty line.
