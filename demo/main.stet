// Plays a scene with a scripted player, and then lists the script's warnings. In a terminal it runs
// at 60 frames a second. Anywhere else it prints the window each time that it stops for the player.
//
// Give it a file name to save the voices there, as a WAV file.

import dialogue { Beeper, Buttons, Frame, Portrait, Screen, Script, Unit, Window }
import io
import tasks

const source: Str = embed "ferry.txt"
const sample_rate = 48_000
const reading_frames = 45

fn main() {
  names = Map<Text, Text>.of_pairs([("hero", "Zoé")])
  window = Window { columns: 18, lines: 3, tiles: 120, uploads: 4 }
  var unit = Unit.new(Script.parse(source), dialogue.pocket_font(), window, names)
  unit.start("dock")

  var screen = Screen.new(), beeper = Beeper.new(sample_rate)
  var samples = [i16(0); sample_rate / 60], sound = List<i16>()
  var waited = 0, cues = List<Text>()
  is_live = Terminal.is_terminal(:output)
  if is_live { io.write_stdout("\u{1b}[2J") }
  while unit.frame().status is not :done {
    unit.step(buttons_after(waited))
    frame = unit.frame()
    screen.upload(frame)
    beeper.fill(frame.tone, edit samples)
    sound.extend(samples)
    if frame.cue is some(cue) { cues.push(cue) }

    waited = if frame.status is :prompting | :choosing { waited + 1 } else { 0 }
    if is_live {
      io.write_stdout("\u{1b}[H{picture(screen, frame, cues)}")
      if tasks.sleep(1s / 60) is not :woke { return }
    } else if waited == reading_frames {
      io.write_stdout(picture(screen, frame, cues))
    }
  }

  for warning in unit.warnings() { Console.print("{warning}") }
  if Env.args() is [path] { io.save("{path}", wav_file(sound)) }
}

// The player reads for a while, moves to the first option if there are any, and confirms.
fn buttons_after(waited: Int) -> Buttons {
  Buttons { down: waited == reading_frames / 2, confirm: waited == reading_frames }
}

fn picture(screen: Screen, frame: Frame, cues: [Text]) -> Text {
  border = "─".repeat(frame.columns * 4)
  var out = "┌{border}┐\n"
  for y in 0..frame.rows * 8 by 4 {
    out.add("│")
    for x in 0..frame.columns * 8 by 2 {
      is_cursor = x == 2 and frame.cursor_row is some(row) and y == row * 8 + 4
      out.push_char(if is_cursor { '▶' } else { braille(screen, frame, x, y) })
    }

    out.add("│\n")
  }

  caption = " {face(frame.portrait)}  {frame.status.name}  cues: {cues.join(", ")}"
  out.add("└{border}┘\n{caption.pad_end(border.char_count())}\n")
  out
}

// A Braille character shows 2 by 4 pixels.
fn braille(screen: Screen, frame: Frame, left: Size, top: Size) -> Char {
  var code = u32(0x2800)
  for dot, (x, y) in [(0, 0), (0, 1), (0, 2), (1, 0), (1, 1), (1, 2), (0, 3), (1, 3)] {
    if screen.has_ink(frame, left + x, top + y) { code |= u32(1) << dot }
  }

  Char.of(code) else panic("every pattern of dots is a character")
}

fn face(portrait: Portrait?) -> Text {
  shown = portrait else return "     "
  eye = if shown.is_blinking { "-" } else if shown.mood == "worried" { "O" } else { "^" }
  "({eye}{if shown.is_mouth_open { "o" } else { "_" }}{eye})"
}

// One channel of 16-bit samples.
fn wav_file(sound: [i16]) -> List<u8> {
  var file = List<u8>()
  file.extend("RIFF")
  file.put_le32(u32(36 + 2 * sound.size))
  file.extend("WAVEfmt ")
  for field in [16, 0x0001_0001, sample_rate, 2 * sample_rate, 0x0010_0002] {
    file.put_le32(u32(field))
  }

  file.extend("data")
  file.put_le32(u32(2 * sound.size))
  for sample in sound { file.put_le16(u16.wrap(sample)) }
  file
}
