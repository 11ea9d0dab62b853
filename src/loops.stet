// Loops of @gotos. `gotos` has the scene that each scene's @goto leads to, or none if the scene
// closes the window or ends with a choice.

// The scene is in a loop, and no other scene of that loop comes before it in the script.
pub spec fn starts_loop(gotos: [u32?], scene: Int) -> Bool {
  leads_to(gotos, scene, scene)
    and every earlier in 0..scene { not leads_to(gotos, scene, earlier) }
}

// One or more @gotos lead from the first scene to the second.
spec fn leads_to(gotos: [u32?], from: Int, to: Int) -> Bool {
  any jumps: Int { jumps > 0 and scene_after(gotos, from, jumps) == to }
}

spec fn scene_after(gotos: [u32?], scene: Int, jumps: Int) -> Int? {
  if jumps <= 0 { return scene }
  Int(try try gotos.get(try scene_after(gotos, scene, jumps - 1)))
}
