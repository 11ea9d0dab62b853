// What a tape is laid out from: a script, and the game's names for it. It knows where each name is
// used, so that a change only lays out the scenes that it affects.

import ./layout
import ./markup { Piece }
import ./script { Script }
import ./tape { LayoutError, Tape }

pub type Source {
  pub readonly script: Script,
  pub readonly names: Map<Text, Text>,
  speakers_using: Uses,  // In their titles.
  scenes_using: Uses,    // In their pages or options.
}

// For each name, the numbers of the speakers or the scenes that use it.
type Uses = Map<Text, List<Size>>

pub fn Source.new(take script: Script, take names: Map<Text, Text>) -> Source {
  var speakers_using = Uses(), scenes_using = Uses()
  for number, speaker in script.cast { note_uses(edit speakers_using, speaker.title, number) }
  for number, scene in script.scenes {
    for page in scene.pages { note_uses(edit scenes_using, page.pieces, number) }
    if scene.ending is :choice(options) {
      for option in options { note_uses(edit scenes_using, option.label, number) }
    }
  }

  Source { script, names, speakers_using, scenes_using }
}

fn note_uses(edit users: Uses, pieces: [Piece], user: Size) {
  for piece in pieces {
    if piece.item is :name(id) { users.get_or_insert(id, []).push(user) }
  }
}

// Changes the names and the tape together, or neither. The names are edited in place and put back
// after a refusal, since a copy would take time for every name in the script.
pub fn Source.set_names(edit self, changes: Map<Text, Text>, edit tape: Tape) fails LayoutError {
  var replaced = Map<Text, Text>()
  for id, text in changes {
    is_used = @speakers_using.has(id) or @scenes_using.has(id)
    if is_used and @names[id] != text { replaced[id] = replace(edit @names[id], text) }
  }

  @update(edit tape, replaced.keys()) catch error {
    for id, text in replaced { @names[id] = text }
    fail error
  }
}

// Brings the tape up to date with the names that have changed.
fn Source.update(self, edit tape: Tape, changed: [Text]) fails LayoutError {
  if changed.any(id => @speakers_using.has(id)) {
    tape = layout.lay_out(@script, tape.font, tape.window, @names)
    return
  }

  // They go in the script's order, so that a refusal has the reason that a new unit's would.
  var scenes = changed.flat_map(id => @scenes_using[id])
  scenes.sort()
  scenes.dedup()
  layout.lay_out_again(edit tape, @script, @names, scenes)
}
