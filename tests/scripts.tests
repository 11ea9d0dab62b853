// Plays scripts whose lines could be read in more than one way.

import ./helpers { film, ink_of, length_of, pocket_unit, stops_of }

test "a @say with no page doesn't carry on into the next scene" {
  unit = pocket_unit("Hi\n@say p sad\n@goto t\n@scene t\nBye")
  expect stops_of(unit).map(shot => (shot.ink, shot.speaker))
    == [(ink_of("Hi"), "p"), (ink_of("Bye"), none)]
  expect film(unit).all(shot => shot.mood != "sad")
}

test "what looks like a comment after a @say is its mood" {
  expect stops_of(pocket_unit("@say p //sad\nHi")).map(shot => (shot.ink, shot.mood))
    == [(ink_of("Hi"), "//sad")]
}

test "a line that starts with a backslash is neither a command nor a comment" {
  var named = pocket_unit("[name hero]")
  named.set_name("hero", "@home //x")
  expect stops_of(pocket_unit("\\@home\n\\//x")) == stops_of(named)
}

test "a speed ends with its page" {
  expect length_of(pocket_unit("[speed 10]Hi\n\nHi")) == (28, 2)
}

test "a line that has only a soft hyphen or an unbreakable space doesn't end a page" {
  unit = pocket_unit("Hi\n\u{ad}\nthere")
  expect length_of(unit) == (16, 1) and stops_of(unit)[0].ink == ink_of("Hi there")
  expect length_of(pocket_unit("Hi\n\u{a0}\nthere")) == (18, 1)
}
