// Finds the loops of @gotos. `gotos` has the scene that each scene's @goto leads to, or none if the
// scene closes the window or ends with a choice.

part loop_lemmas

// Says of each scene whether it's the first of a loop. It walks on from each in turn, but stops at
// any scene that has been passed before, so the time is linear however they're linked.
pub fn find_starts(gotos: [u32?]) -> List<Bool> {
  proved require are_scenes(gotos)

  claim result.size == gotos.size
  claim every scene, is_start in result { is_start == starts_loop(gotos, scene) }

  var starts = List.filled(gotos.size, false)
  var walks = List<Size?>.filled(gotos.size, none)  // Where the walk that passed each scene began.
  for first in 0..gotos.size {
    invariant every scene, walk in walks {
      if walk is some(from) { from < first } else { scene >= first }
    }

    invariant every scene, is_start in starts { not is_start or starts_loop(gotos, scene) }
    invariant every scene, walk in walks {
      walk is none or starts[scene] or not starts_loop(gotos, scene)
    }

    if walk_from(gotos, first, edit walks) is some(scene) {
      starts[first_of_loop(gotos, scene)] = true
    }
  }

  starts
}

// Marks the scenes that no earlier walk has passed. If it meets its own marks, it has found a new
// loop, and returns a scene of it.
fn walk_from(gotos: [u32?], first: Size, edit walks: List<Size?>) -> Size? {
  proved require are_scenes(gotos), is_closed(gotos, walks), first < gotos.size
  proved require every walk in walks { walk != first }

  claim is_closed(gotos, walks) and walks[first] is not none
  claim every scene, walk in walks { walk == (old walks)[scene] or walk == first }
  claim if result is some(met) { met < gotos.size and leads_to(gotos, met, met) }
  claim every scene, walk in walks {
    if walk == first and leads_to(gotos, scene, scene) {
      result is some(met) and leads_to(gotos, scene, met)
    }
  }

  var at = first
  while walks[at] is none {
    invariant every scene, walk in walks {
      walk == (old walks)[scene] or (walk == first and (old walks)[scene] is none)
    }

    invariant every scene, walk in walks {
      if walk == first {
        leads_to(gotos, scene, at)
          and gotos[scene] is some(next)
          and (next == at or walks[next] is not none)
      }
    }

    walks[at] = first
    prove every scene, walk in walks {
      if walk == first {
        if gotos[at] is some(next) {
          leads_to(gotos, scene, next)
        } else {
          not leads_to(gotos, scene, scene)
        }
      }
    } by {
      goes_on(gotos, scene, at)
    }

    at = try gotos[at]
  }

  // An earlier walk's scenes lead only to each other, so they're in no loop with this walk's.
  prove every scene, walk in walks {
    if walk == first and leads_to(gotos, scene, scene) { walks[at] == first }
  } by {
    comes_back(gotos, scene, at)
    keeps_to(gotos, at, scene, other => (old walks).get(other) is some(some(_)))
  }

  if walks[at] == first { at } else { none }
}

// Goes once around the loop that this scene is in.
fn first_of_loop(gotos: [u32?], scene: Size) -> Size {
  proved require are_scenes(gotos), scene < gotos.size, leads_to(gotos, scene, scene)

  claim result < gotos.size and starts_loop(gotos, result)
  claim every other in 0..gotos.size {
    if starts_loop(gotos, other) and leads_to(gotos, other, scene) { other == result }
  }

  var first = scene, at = scene
  spec var passed: [Int] = []
  loop {
    invariant first <= at < gotos.size
      and first <= scene
      and leads_to(gotos, scene, at)
      and leads_to(gotos, scene, first)
    invariant at == scene or passed.has(scene)
    invariant every other in passed {
      first <= other < gotos.size
        and gotos[other] is some(next)
        and (next == at or passed.has(next))
    }

    proof goes_on(gotos, scene, at)
    spec passed = passed + [at]
    at = gotos[at] else panic("each scene of a loop has a @goto")
    if at == scene { break }
    first = min(first, at)
  }

  prove every other in 0..first { not leads_to(gotos, scene, other) } by {
    keeps_to(gotos, scene, other, one => passed.has(one))
  }

  proof is_only_start(gotos, scene, first)
  first
}

// The scene is in a loop, and no other scene of that loop comes before it in the script.
pub spec fn starts_loop(gotos: [u32?], scene: Int) -> Bool {
  leads_to(gotos, scene, scene)
    and every earlier in 0..scene { not leads_to(gotos, scene, earlier) }
}

spec data Jumps { count: Int }

// One or more @gotos lead from the first scene to the second.
spec fn leads_to(gotos: [u32?], from: Int, to: Int) -> Bool {
  opaque

  any jumps: Jumps {
    jumps.count > 0 and scene_after(gotos, from, jumps.count) == to
  }
}

spec fn scene_after(gotos: [u32?], scene: Int, jumps: Int) -> Int? {
  if jumps <= 0 { return scene }
  next_of(gotos, try scene_after(gotos, scene, jumps - 1))
}

spec fn next_of(gotos: [u32?], scene: Int) -> Int? { Int(try try gotos.get(scene)) }

spec fn are_scenes(gotos: [u32?]) -> Bool {
  every goto in gotos {
    if goto is some(scene) { scene < gotos.size }
  }
}

// A scene that has been passed leads only to others that have.
spec fn is_closed(gotos: [u32?], walks: [Size?]) -> Bool {
  walks.size == gotos.size and every scene, walk in walks {
    if walk is not none and gotos[scene] is some(next) {
      next < walks.size and walks[next] is not none
    }
  }
}
