// What follows from each scene having at most one @goto. Only proofs use this.

part of loops

proof fn arrives(gotos: [u32?], from: Int, jumps: Jumps) {
  claim if jumps.count > 0 and scene_after(gotos, from, jumps.count) is some(to) {
    leads_to(gotos, from, to)
  }
}

proof fn extends(gotos: [u32?], from: Int, at: Int) {
  claim if (from == at or leads_to(gotos, from, at)) and next_of(gotos, at) is some(next) {
    leads_to(gotos, from, next)
  }

  arrives(gotos, from, Jumps { count: 1 })
  prove every jumps: Jumps {
    if jumps.count > 0
        and scene_after(gotos, from, jumps.count) == at
        and next_of(gotos, at) is some(next) {
      leads_to(gotos, from, next)
    }
  } by {
    arrives(gotos, from, Jumps { count: jumps.count + 1 })
  }
}

// If no @goto leads out of a set of scenes, no run of them does.
proof fn keeps_to(gotos: [u32?], from: Int, to: Int, is_in: fn(Int) -> Bool) {
  require every scene in 0..gotos.size {
    if is_in(scene) and next_of(gotos, scene) is some(next) { is_in(next) }
  }

  claim if is_in(from) and leads_to(gotos, from, to) { is_in(to) }

  prove every jumps: Jumps {
    if is_in(from) and scene_after(gotos, from, jumps.count) == to { is_in(to) }
  } by {
    keeps_to_for(gotos, from, jumps.count, is_in)
  }
}

proof fn keeps_to_for(gotos: [u32?], from: Int, jumps: Int, is_in: fn(Int) -> Bool) {
  require every scene in 0..gotos.size {
    if is_in(scene) and next_of(gotos, scene) is some(next) { is_in(next) }
  }

  decreases max(jumps, 0)

  claim if is_in(from) and scene_after(gotos, from, jumps) is some(to) { is_in(to) }

  if jumps > 0 { keeps_to_for(gotos, from, jumps - 1, is_in) }
}

proof fn joins(gotos: [u32?], from: Int, via: Int, to: Int) {
  claim if leads_to(gotos, from, via) and leads_to(gotos, via, to) { leads_to(gotos, from, to) }

  prove every scene in 0..gotos.size {
    if leads_to(gotos, from, scene) and next_of(gotos, scene) is some(next) {
      leads_to(gotos, from, next)
    }
  } by {
    extends(gotos, from, scene)
  }

  keeps_to(gotos, via, to, scene => leads_to(gotos, from, scene))
}

// A scene only leads anywhere by its own @goto.
proof fn leaves(gotos: [u32?], from: Int, to: Int) {
  claim if leads_to(gotos, from, to) {
    next_of(gotos, from) is some(next) and (next == to or leads_to(gotos, next, to))
  }

  prove every jumps: Jumps {
    if jumps.count > 0 and scene_after(gotos, from, jumps.count) == to {
      next_of(gotos, from) is some(next) and (next == to or leads_to(gotos, next, to))
    }
  } by {
    leaves_for(gotos, from, jumps.count)
  }
}

proof fn leaves_for(gotos: [u32?], from: Int, jumps: Int) {
  require jumps > 0
  decreases jumps

  claim if scene_after(gotos, from, jumps) is some(to) {
    next_of(gotos, from) is some(next) and (next == to or leads_to(gotos, next, to))
  }

  if jumps > 1 and scene_after(gotos, from, jumps - 1) is some(at) {
    leaves_for(gotos, from, jumps - 1)
    if next_of(gotos, from) is some(next) { extends(gotos, next, at) }
  }
}

// Wherever a scene of a loop leads, that leads back to it.
proof fn comes_back(gotos: [u32?], scene: Int, to: Int) {
  claim if leads_to(gotos, scene, scene) and leads_to(gotos, scene, to) {
    leads_to(gotos, to, scene)
  }

  if not leads_to(gotos, scene, scene) { return }
  prove every other in 0..gotos.size {
    if leads_to(gotos, other, scene) and next_of(gotos, other) is some(next) {
      leads_to(gotos, next, scene)
    }
  } by {
    leaves(gotos, other, scene)
  }

  keeps_to(gotos, scene, to, other => leads_to(gotos, other, scene))
}

// A walk either takes the next @goto, or didn't start in a loop.
proof fn goes_on(gotos: [u32?], from: Int, at: Int) {
  require from == at or leads_to(gotos, from, at)

  claim if next_of(gotos, at) is some(next) {
    leads_to(gotos, from, next)
  } else {
    not leads_to(gotos, from, from)
  }

  extends(gotos, from, at)
  comes_back(gotos, from, at)
  leaves(gotos, at, from)
}

// The earliest scene that a loop leads to is its start, and it has no other.
proof fn is_only_start(gotos: [u32?], scene: Int, first: Int) {
  require first >= 0, leads_to(gotos, scene, scene), leads_to(gotos, scene, first)
  require every other in 0..first { not leads_to(gotos, scene, other) }

  claim starts_loop(gotos, first)
  claim every other in 0..gotos.size {
    if starts_loop(gotos, other) and leads_to(gotos, other, scene) { other == first }
  } by {
    joins(gotos, other, scene, first)
  }

  comes_back(gotos, scene, first)
}
