// What a tape is laid out from: a script, and the game's names for it. It knows where each name is
// used, so that a change only lays out the scenes that it affects.

import ./layout { is_tape_of }
import ./markup { Piece, has_name }
import ./script { Scene, Script, Speaker }
import ./tape { LayoutError, Tape }

pub type Source {
  pub readonly script: Script,
  pub readonly names: Map<Text, Text>,
  title_names: Set<Text>,  // Those that any speaker's title uses.
  scenes_using: Uses,      // In their pages or options.
}
  claim every id: Text { @title_names.has(id) or not @script.has_name_in_title(id) }
  claim every number, scene in @script.scenes {
    every id: Text { lists(@scenes_using, id, number) or not scene.has_name(id) }
  }

// For each name, the numbers of the scenes that use it.
type Uses = Map<Text, List<Size>>

pub fn Source.new(take script: Script, take names: Map<Text, Text>) -> Source {
  claim identical(result.script, script) and identical(result.names, names)

  var scenes_using = Uses()
  for number, scene in script.scenes { note_scene(edit scenes_using, scene, number) }
  title_names = names_in_titles(script.cast)
  Source { script, names, title_names, scenes_using }
}

fn names_in_titles(cast: [Speaker]) -> Set<Text> {
  claim every speaker in cast {
    every id: Text { result.has(id) or not has_name(speaker.title, id) }
  }

  var ids = Set<Text>()
  for speaker in cast {
    for piece in speaker.title {
      if piece.item is :name(id) { ids.add(id) }
    }
  }

  ids
}

fn note_scene(edit users: Uses, scene: Scene, number: Size) {
  claim adds_to(users, old users)
  claim every id: Text { lists(users, id, number) or not scene.has_name(id) }

  for at, page in scene.pages {
    invariant adds_to(users, old users) and every done in scene.pages[..at] {
      every id: Text { lists(users, id, number) or not has_name(done.pieces, id) }
    }

    note_uses(edit users, page.pieces, number)
  }

  :choice(options) = scene.ending else return
  spec after_pages = users
  for at, option in options {
    invariant adds_to(users, after_pages) and every done in options[..at] {
      every id: Text { lists(users, id, number) or not has_name(done.text, id) }
    }

    note_uses(edit users, option.text, number)
  }
}

fn note_uses(edit users: Uses, pieces: [Piece], user: Size) {
  claim adds_to(users, old users)
  claim every id: Text { lists(users, id, user) or not has_name(pieces, id) }

  for piece in pieces {
    invariant adds_to(users, old users)

    if piece.item is :name(id) { users.get_or_insert(id, []).push(user) }
  }
}

// Changes the names and the tape together, or neither. The names are edited in place and put back
// after a refusal, since a copy would take time for every name in the script.
pub fn Source.set_names(edit self, changes: Map<Text, Text>, edit tape: Tape) fails LayoutError {
  proved require is_tape_of(tape, @script, @names)

  claim is_tape_of(tape, @script, @names) and identical(@script, old @script)
  claim identical(tape.font, old tape.font) and tape.window == old tape.window
  claim if fails { identical(self, old self) and identical(tape, old tape) }
  claim if succeeds { @has_changed(old @names, changes) }

  var replaced = Map<Text, Text>()
  for id, text in changes {
    invariant @names.keys() == (old @names).keys()
    invariant every other: Text {
      (old @names).get(other) == (replaced.get(other) else @names.get(other))
    }

    invariant every other: Text { changes.has(other) or not replaced.has(other) }
    invariant every other, given in changes {
      _rest.has(other) or @names.get(other) == given or not @script.has_name(other)
    }

    invariant every other, _ in replaced { not _rest.has(other) }

    is_used = @title_names.has(id) or @scenes_using.has(id)
    if is_used and @names[id] != text { replaced[id] = replace(edit @names[id], text) }
  }

  @update(edit tape, proof_only(old @names), replaced.keys()) catch error {
    for id, text in replaced {
      invariant @names.keys() == (old @names).keys()
      invariant every other: Text {
        _rest.has(other) or @names.get(other) == (old @names).get(other)
      }

      // Unlike an assignment, this is known to leave the hash table as it is.
      _ = replace(edit @names[id], text)
    }

    proof same_names(@names, old @names)
    fail error
  }
}

// Brings the tape up to date with the names that have changed.
fn Source.update(self, edit tape: Tape, before: ProofOnly<Map<Text, Text>>, changed: [Text])
    fails LayoutError {
  proved require is_tape_of(tape, @script, before)
  proved require every id: Text { @names.get(id) == before.get(id) or changed.has(id) }

  claim if succeeds { is_tape_of(tape, @script, @names) } else { identical(tape, old tape) }
  claim identical(tape.font, old tape.font) and tape.window == old tape.window

  if changed.any(id => @title_names.has(id)) {
    tape = layout.lay_out(@script, tape.font, tape.window, @names)
    return
  }

  // They go in the script's order, so that a refusal has the reason that a new unit's would.
  var scenes = changed.flat_map(id => @scenes_using[id])
  scenes.sort()
  scenes.dedup()
  layout.lay_out_again(edit tape, @script, before, @names, scenes)
}

// Each name in `changes` that the script uses has its new text, and those not in it keep theirs.
pub spec fn Source.has_changed(self, before: Map<Text, Text>, changes: Map<Text, Text>) -> Bool {
  (every id, text in changes { @names.get(id) == text or not @script.has_name(id) })
    and every id: Text { changes.has(id) or @names.get(id) == before.get(id) }
}

spec fn lists(users: Uses, id: Text, user: Size) -> Bool {
  users.get(id) is some(numbers) and numbers.has(user)
}

spec fn adds_to(users: Uses, before: Uses) -> Bool {
  every id: Text {
    every user: Size { lists(users, id, user) or not lists(before, id, user) }
  }
}

proof fn same_names(names: Map<Text, Text>, others: Map<Text, Text>) {
  require names.keys() == others.keys(), every id: Text { names.get(id) == others.get(id) }

  claim names.entry_list() == others.entry_list()
}
