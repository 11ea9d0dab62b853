import ../tests/helpers { block_font, block_letter, small, two_lines }

fn tape_of(source: Str, window: Window) -> Tape {
  lay_out(Script.parse(source), block_font(), window, Map.of_pairs([("nobody", "")]))
}

// Lists the ops of a scene, with a number before each run of letters to give its row.
fn outline(scene: Str, window: Window = two_lines) -> Text {
  tape = tape_of("@cast al 200 al\n@scene first\n{scene}", window) catch error { return "{error}" }
  var words = List<Text>(), row: u8? = none
  for op in tape.tracks[0].ops {
    if op is :letter(letter) {
      if row != letter.row { words.push("{letter.row}") }
      words[words.size - 1].push_char(block_letter(letter.glyph))
      row = letter.row
    } else {
      words.push(match op {
        :turn(_, _) => "turn"
        :clear => "clear"
        :scroll => "scroll"
        :prompt => "prompt"
        :choice => "choice"
        :goto(_) => "goto"
        else => "tag"
      })

      row = none
    }
  }

  words.join(" ")
}

test "the player is asked before an unread line scrolls away, and no sooner" {
  expect outline("aaaa bbbb cccc dddd eeee")
    == "turn 1aaaa 2bbbb prompt scroll 2cccc scroll 2dddd prompt scroll 2eeee prompt goto"
}

test "a line scrolls away early if its tiles are needed" {
  expect outline("aaaaaa bb cccc ddddd", Window { columns: 3, lines: 8, tiles: 4 })
    == "turn 1aaaaaa 2bb prompt scroll 2cccc scroll prompt scroll 1ddddd prompt goto"
}

test "a title stays for the speaker's whole turn, and keeps its tiles" {
  expect outline("@say al\na\n\nb\n@narrate\nc")
    == "turn 0al 1a prompt clear 1b prompt turn 1c prompt goto"

  expect outline("@say al\naaaaaa bb", Window { ..two_lines, tiles: 4 })
    == "turn 0al 1aaaaaa prompt scroll 1bb prompt goto"
}

test "there's no prompt if there's nothing to read" {
  expect outline("") == "goto"
  expect outline("[cue a][pause 5]") == "turn tag tag goto"
  expect outline("[br][br][br]a") == "turn scroll scroll 2a prompt goto"
}

test "options go below as much of the question as fits" {
  options = "@option first y\n@option end n"
  expect outline("q?\n{options}", Window { ..small, lines: 3 }) == "turn 1q? 2y 3n choice"
  expect outline("q?\n{options}") == "turn 1q? prompt scroll 1y 2n choice"
  expect outline("q?\n@say al\n{options}") == "turn 1q? prompt turn 0al 1y 2n choice"
}

test "the cursor has a row for each option, even one that's long or empty" {
  source = "@scene a\n@option end aaa bbb\n@option a [name nobody]\n@option a c"
  tape = tape_of(source, small)
  expect tape.tracks[0].answers.map(answer => (answer.row, answer.scene))
    == [(1, none), (3, 0), (4, 0)]
  expect tape.tracks[0].ops[1] is :letter(letter) and letter.x == 8
}

test "what can't be shown is refused" {
  too_big = "line 3: the window has too few lines or tiles to show these options together"
  expect outline("@option end a\n@option end b\n@option end c") == too_big
  expect outline("@option end aaaa aaaa aaaa", Window { columns: 3, lines: 8, tiles: 5 }) == too_big
  expect outline("@cast bo 200 bbb ooo") == "line 3: the speaker's title doesn't fit on one line"
  expect outline("", Window { ..two_lines, tiles: 3 })
    == "a full line and the widest title need 4 tiles"
  expect outline("", Window { ..two_lines, uploads: 1 })
    == "the font's widest letter needs 2 uploads in one frame"
}

test "the pool has to allow for the widest title, and for the title above a choice" {
  expect outline("@cast bo 200 bbbb\n@cast cy 200 c", Window { ..two_lines, tiles: 4 })
    == "a full line and the widest title need 5 tiles"

  options = "@say al\n@option end aaaa\n@option end bbbb"
  expect outline(options, Window { ..two_lines, tiles: 5 }) == "turn 0al 1aaaa 2bbbb choice"
  expect outline(options, Window { ..two_lines, tiles: 4 })
    == "line 4: the window has too few lines or tiles to show these options together"
}
