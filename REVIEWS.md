# Reviews

## 2027-01-08, at 7659b7e

**No bug found.** Below, `~` stands for U+00AD, and a slash marks a new line in the window.

### What I tried
All of it went through a separate program that had added the package.

- 61,000 random fonts, windows and one-scene scripts, against a new model in Python. They mixed soft
  hyphens, unbreakable spaces, tags, escapes, names, titles and options, with blank glyphs and pools and
  uploads near the smallest allowed. About 44,000 were accepted, and were played at four paces, with
  restarts and changes of names part way. The pixels, speaker and mood at every cue, prompt and choice
  matched, as did cursor rows, frame counts, warnings and reasons for refusal.
- About 60 odd scripts and font sheets: broken tags, numbers out of range, text that looks like a
  command or a comment, repeated scenes and letters, byte order marks, and sheets that are cut short.
- 8 MB scripts that repeat one thing, such as letters, soft hyphens, joined words, cues or pages, and
  100,000 scenes with a font of 20,000 letters and 100,000 changes of names. None panicked. The slowest,
  2.7 million one-letter pages, took 1.8 s to read, lay out and time twice.

I only read the code for blips, blinking, `Beeper` and the search for loops.

### For the owner to decide
None of these breaks a written rule, but a translator could meet each. Unless it says otherwise, each
uses the pocket font in a window 16 tiles wide.

1. **A soft hyphen after a real one shows two hyphens, with no warning.**
   `Donaudampfschiff-~Kapitänsmütze` shows "Donaudampfschiff--" / "Kapitänsmütze". Without the soft
   hyphen, the second half is cut, since lines don't break at ordinary hyphens. So there's no way to
   mark a compound's own hyphen as a place where it may be split.
2. **A cut can fall on a soft hyphen and show none.** On a line of six characters, `aaaaaa~bbb` shows
   "aaaaaa" / "bbb", which reads as two words. It's warned of.
3. **Soft hyphens can't quiet the warning of joined words.**
   `Donau~dampf~schiff~fahrts~gesell~schaft\ !` shows "Donaudampfschifffahrts-" / "gesellschaft !", just
   as wanted, but is still warned of as "broken at a space".
4. **A long chain of `@goto`s isn't warned of,** as the owner has already settled. Twenty scenes of
   `[pause 1700]` play for 34,000 frames with no stop and no warning.
5. **A comment with no space after `@say` becomes the mood.** `@say p //sad` gives the mood `//sad`.
6. **The pocket font lacks `º`, `ª`, `‚` and U+202F,** which Spanish, Portuguese, German and French
   text can have. Such text is refused, and the letter is named.

### Where the claims said less than README.md
The code is right in each case. In a scratch copy, each of these slips left every claim proved, and
failed the tests. README.md now calls these three only tested.

- An added hyphen is drawn at the line's right edge, and isn't tied to the letter before it.
- `set_name` restarts the scene that's playing.
- `measure` and `warnings` leave out a scene's first frame.
