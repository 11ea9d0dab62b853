# Notes

## Open questions
- Can a page with a name and no letters of its own be a question? For now it is one if its speaker has
  had no letters or names since anyone else's turn. Otherwise it comes between an earlier question and
  the options, so a `@say` or a page of tags after it empties the window.

## Rules that must always hold
1. No tile is reused while it is visible.
2. A frame never uses more tiles or more uploads than I allowed.
3. A word that fits on a line is never split, even if an unbreakable space joins it to another. No
   letter sticks out of the window.
4. Hurrying shows exactly the same letters, and fires each cue once.
5. Hurrying never answers a choice.
6. Unless I skip, or the game starts another scene, no line leaves the window before I've pressed a
   button to say that I've read it.
7. I'm warned of exactly the scenes that run too long.
8. A scene always gets to its end, and a `@goto` or an option leads to the scene that it names.
9. I'm warned of every loop of `@goto`s, once, and never of one that isn't there.
10. A scene shows just what a new unit would show, given the names as they stood at its first step. It
    never mixes old names with new.
11. A refused change of names leaves everything as it was.
12. A hyphen is only ever added at the end of a line, where the text has a soft hyphen.
13. Text with no soft hyphen is shown, timed and warned of exactly as before they were accepted, except
    for what comes between a question and its options, tags that stand alone, blinks, and CR alone.
14. As much of a question stays above its options as there's room for, unless someone else takes a turn
    or a page with `[br]` or a name comes between.
15. A tag that stands alone just before a word never acts until the page is turned to that word.
16. A hyphen is never added straight after a hyphen or a dash.

All of these hold whenever names change.

## Other rules
- A scene is timed by itself, for a player who never hurries and turns each page at once. A choice
  counts as a page, and the scenes that it leads to aren't counted.
- A loop's warning comes after any other for its `@scene` line.
- A run of spaces and tabs counts as one space, and takes no time to type.
- An unbreakable space that doesn't give way is typed as a letter is. A script's line that has one isn't
  blank. `\` can't make one at the end of a script's line: that's refused.
- Every unbreakable space counts toward the width of joined words, even at either end or beside
  another. If that's too wide, they start a new line and are warned of, though they may then take just
  one line, or none. A title with such words is refused.
- The warning of joined words spells their spaces as U+00A0, and comes before those of any that are split.
- In a font sheet, a space from outside ASCII is a letter, so a line that has one isn't blank.
- Lines don't break at the full-width space, or at a hyphen or dash with no soft hyphen after it. So
  `north-north-east` or a Japanese sentence is one word. A script's lines are joined by a space, in any
  language.
- A word that's wider than a line is split at each line's last soft hyphen that follows one of its
  letters and has room for any hyphen that it adds. It starts on the line that's under way if any of its
  soft hyphens will do there, even if a new line would hold more of it. Otherwise it starts a new line.
- Where a whole line has no such soft hyphen, the word is cut with no hyphen, and warned of once. That
  includes a cut that falls on a soft hyphen with no room to show.
- A word that's only wider than an option's line is split in the same way, and not refused.
- Of several soft hyphens with only tags between them, the last is the one that shows.
- A soft hyphen beside an unbreakable space is at the end of a word, so it does nothing. One after `\`
  is still soft. A script's line that has only a soft hyphen isn't blank.
- A soft hyphen after a dash still needs the font's `-`, though it adds none.
- A font's own glyph for U+00AD is never shown, but still counts toward `tiles_per_letter()`.
- A choice whose options don't fit in the window together is refused, as is a title that's wider
  than a line.
- Between a question and its options, someone else's `@say` or `@narrate` is a turn even if it has no
  page. Soft hyphens don't stop a page there from counting as only tags.
- The cursor wraps around. From no selection, `down` goes to the first option and `up` to the last.
- A name is plain text, so tags in it do nothing.
- A name in a speaker's title counts as used, even if that speaker never speaks.
- Giving a name the text that it already has isn't a change, and lays nothing out again.
- Text isn't normalized, so an accent that's typed as a separate character needs its own glyph.
- A page with no letters doesn't wait for the player.
- A tag that touches an unbreakable space stays with it, unless that gives way. One that touches only
  soft hyphens or an empty name stands alone.
- A cue ends its frame, so a frame has at most one.
- A scene with no pages leaves the last portrait showing, and still starts the count to its next blink.
- Only letters and digits blip, at most once in 6 frames, whoever speaks. A new turn cuts a blip short.
  Titles, options and narration are silent.
- `start` drops the scene that was playing, with any cues that it hadn't reached, and any lines that
  hadn't been read. The last frame's cue and answer can still be read until the next `step`.
