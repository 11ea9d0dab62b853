// The speaker's face and voice. One blip drives both, so the mouth is open just while it sounds.

import unicode
import ./script { Pitch }

// In frames. A letter that comes sooner than `blip_period` after a blip doesn't start another.
const blip_length = 3
const blip_period = 6
const blink_length = 6
const blink_period = 150

// A major pentatonic scale, in 24ths of the speaker's pitch, so any run of blips sounds in tune.
const scale = [24, 27, 30, 36, 40]

pub type Note = u8 where it < 5
pub type Volume = Int where 0 <= it <= 15
pub type Hertz = Int where 1 <= it <= 20_000

// What a console's square wave channel should play during a frame.
pub data Tone { hertz: Hertz, volume: Volume }

pub type Actor {
  pub readonly speaker: u32? = none,
  pub mood: u32 = 0,
  hertz: Hertz? = none,  // Of this turn's latest blip.
  since_blip: Size = blip_period,
  pub readonly since_blink: Size = 0,
}

// A word always has the same tune. Punctuation is silent.
pub fn note_of(char: Char) -> Note? {
  is_spoken = unicode.is_letter(char) or unicode.is_digit(char)
  if is_spoken { u8(Int(char) % scale.size) } else { none }
}

pub fn Actor.new() -> Actor { Actor {} }

pub fn Actor.begin_scene(edit self) { @since_blink = 0 }

// The last speaker falls silent, but their blip still holds off the next one, and blinks keep time.
pub fn Actor.begin_turn(edit self, speaker: u32?, mood: u32) {
  self = Actor { ..self, speaker, mood, hertz: none }
}

pub fn Actor.pass_time(edit self, frames: Size) {
  @since_blip = min(@since_blip + frames, blip_period)
  @since_blink = (@since_blink + frames) % blink_period
}

pub fn Actor.say(edit self, pitch: Pitch, note: Note) {
  if @since_blip < blip_period { return }
  @hertz = pitch * scale[note] / scale[0]
  @since_blip = 0
}

pub fn Actor.tone(self) -> Tone? {
  if @since_blip < blip_length {
    Tone { hertz: try @hertz, volume: 12 - 4 * @since_blip }
  } else {
    none
  }
}

pub fn Actor.is_blinking(self) -> Bool { @since_blink >= blink_period - blink_length }
