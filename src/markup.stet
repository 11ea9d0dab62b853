// The tags that can appear within a line of dialogue.

import ./font { no_break_space, soft_hyphen }
import ./script { ScriptProblem }

pub const blanks = ascii_set(" \t")
const specials = ascii_set("[\\")

pub type Item =
  | text(Text)
  | name(Text)  // Text that the game supplies.
  | cue(Text)
  | mood(Text)
  | pause(u16)  // In frames.
  | speed(u8)   // In frames for each letter.
  | line_break

pub data Piece { line: Int, item: Item }

// Whether it's text with anything to type.
pub fn Piece.has_letters(self) -> Bool {
  @item is :text(text) and text.chars.any(char => char is not (' ' | '\t') and char != soft_hyphen)
}

pub fn Piece.may_take_room(self) -> Bool { @has_letters() or @item is :name(_) | :line_break }

// Adds the pieces of one line of a script.
pub fn parse(text: Str, line: Int, edit pieces: List<Piece>) fails ScriptProblem {
  var rest = text
  while not rest.is_empty() {
    decreases rest.size

    (item, after) = first_item(rest)
    pieces.push(Piece { line, item })
    rest = after
  }
}

// Reads an option or a speaker's title. Those appear at once, so only a name makes sense as a tag.
pub fn parse_title_or_option(text: Str, line: Int) -> List<Piece> fails ScriptProblem {
  var pieces = List<Piece>()
  parse(text, line, edit pieces)
  if pieces.any(piece => piece.item is not (:text(_) | :name(_))) { fail :tag_in_label }
  pieces
}

// Returns the item that the text starts with, and what follows it.
fn first_item(text: Str) -> (Item, Str) fails ScriptProblem {
  if text.strip_prefix("[") is some(inside) {
    (tag, after) = inside.cut(']')
    rest = after else fail :unclosed_tag
    return (parse_tag(tag) else fail :bad_tag(tag), rest)
  }

  if text.strip_prefix("\\") is some(escaped) {
    var rest = escaped
    letter = rest.next_char() else fail :lone_backslash
    return (:text("{if letter == ' ' { no_break_space } else { letter }}"), rest)
  }

  end = text.find_in(specials) else text.size
  (:text(text[..end]), text[end..])
}

fn parse_tag(tag: Str) -> Item? {
  match tag.words().list() {
    ["name", id] => :name(id)
    ["cue", id] => :cue(id)
    ["mood", id] => :mood(id)
    ["pause", frames] => :pause(try u16.of(try frames.to_int()))
    ["speed", frames] => :speed(try u8.of(try frames.to_int()))
    ["br"] => :line_break
    else => none
  }
}

pub spec fn has_name(pieces: [Piece], id: Text) -> Bool {
  any piece in pieces { piece.item is :name(used) and used == id }
}
