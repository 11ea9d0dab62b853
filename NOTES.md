# Notes

## Rules that must always hold
1. No tile is reused while it is visible.
2. A frame never uses more tiles or more uploads than I allowed.
3. A word that fits on a line is never split, even if an unbreakable space joins it to another. No
   letter sticks out of the window.
4. Hurrying shows exactly the same letters, fires each cue once, and never answers a choice.
5. Unless I skip, or the game starts another scene, no line leaves the window before I've pressed a
   button to say that I've read it.
6. I'm warned of exactly the scenes that run too long.
7. A scene always gets to its end, and a `@goto` or an option leads to the scene that it names.
8. I'm warned of every loop of `@goto`s, once, and never of one that isn't there.
9. A scene shows just what a new unit would show, given the names as they stood at its first step. It
   never mixes old names with new.
10. A refused change of names leaves everything as it was.
11. A hyphen is only ever added at the end of a line, where the text has a soft hyphen, and never
    straight after a hyphen or a dash.
12. As much of a question stays above its options as there's room for, unless someone else takes a turn
    or a page with `[br]` or a name comes between.
13. A tag that stands alone just before a word never acts until the page is turned to that word.

All of these hold whenever names change.

## Other rules
These are the ones that neither SPEC.md nor README.md gives.

### Reading scripts and fonts
- A script's line that has only an unbreakable space or a soft hyphen isn't blank. Nor is a font sheet's
  line that has a space from outside ASCII, since that's a letter there.
- A script's lines are joined by a space, in any language. A run of spaces and tabs counts as one space,
  and takes no time to type.
- `\` can't make an unbreakable space at the end of a script's line: that's refused. A soft hyphen after
  `\` is still soft.
- Text isn't normalized, so an accent that's typed as a separate character needs its own glyph.
- A font's own glyph for U+00AD counts toward `tiles_per_letter()`.

### Joined words
- An unbreakable space that doesn't give way is typed as a letter is, and a tag that touches it stays
  with it. One that gives way holds no tag.
- Every unbreakable space counts toward the width of joined words, even at either end or beside
  another. So they can be too wide, though they then take just one line, or none. A title with such
  words is refused.
- A soft hyphen beside an unbreakable space is at the end of a word, so it does nothing.

### Long words
- Lines don't break at the full-width space, so a Japanese sentence is one word.
- A line only ends at a soft hyphen if one of that word's letters comes before it on the line.
- A long word starts on the line that's under way if any of its soft hyphens will do there, even if a
  new line would hold more of it. Otherwise it starts a new line.
- A cut that falls on a soft hyphen with no room to show is warned of, like any other cut.
- A word that's only wider than an option's line is split as any long word is, and not refused.
- Of several soft hyphens with only tags between them, the last is the one that shows.

### Pages, tags and choices
- A page with no letters doesn't wait for the player.
- A tag that touches only soft hyphens or an empty name stands alone.
- A cue ends its frame, so a frame has at most one.
- Between a question and its options, someone else's `@say` or `@narrate` is a turn even if it has no
  page. Soft hyphens don't stop a page there from counting as only tags.
- A choice whose options don't fit in the window together is refused.
- The cursor wraps around. From no selection, `down` goes to the first option and `up` to the last.
- `start` drops the scene that was playing, with any cues that it hadn't reached, and any lines that
  hadn't been read. The last frame's cue and answer can still be read until the next `step`.

### Names
- A name is plain text, so tags in it do nothing.
- A name in a speaker's title counts as used, even if that speaker never speaks.
- Giving a name the text that it already has isn't a change, and lays nothing out again.

### Portraits and blips
- A scene with no pages leaves the last portrait showing, and still starts the count to its next blink.
- Only letters and digits blip, at most once in 6 frames, whoever speaks. A new turn cuts a blip short.
  Titles, options and narration are silent.

### Warnings
- A choice counts as one of its scene's pages, and the scenes that it leads to aren't counted.
- A loop's warning comes after any other for its `@scene` line.
- The warning of joined words spells their spaces as U+00A0, and comes before those of any that are split.
