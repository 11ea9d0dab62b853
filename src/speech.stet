// Follows who is speaking as a scene is read, and keeps a question above its options.
//
// Options go below a scene's last page, and each page starts by emptying the window. So a question
// only stays if it's on the last page. The rule is that the question is in the scene's last speech,
// and that the pages and turns after it are made part of its page, unless any may take room.

import ./markup { Piece }
import ./script { Page, Turn }

// One speaker's turns, or the narrator's, since the scene began or anyone else had one.
pub type Speech {
  turn: Turn? = none,  // The latest of them.
  pub readonly turn_has_page: Bool = false,
  first_page: Size = 0,  // A position among the scene's pages.
}

// A scene starts as narration.
pub fn Speech.new() -> Speech { Speech {} }

// Someone else's turn starts a new speech, even if no page follows.
pub fn Speech.start_turn(edit self, take turn: Turn?, next_page: Size) {
  if turn?.speaker != @turn?.speaker { @first_page = next_page }
  @turn = turn
  @turn_has_page = false
}

// Adds an empty page to the scene's.
pub fn Speech.start_page(edit self, edit pages: List<Page>) {
  pages.push(Page { turn: @turn, starts_turn: not @turn_has_page, pieces: [] })
  @turn_has_page = true
}

// Rewrites the end of a scene's pages for the options that follow them, at `line` of the script.
pub fn Speech.lead_into_options(edit self, edit pages: List<Page>, line: Int) {
  // Whoever offers the options needs a page for them, even if they've said nothing.
  if not @turn_has_page { @start_page(edit pages) }

  question = @first_page + (find_question(pages[@first_page..]) else return)
  if not pages[question + 1..].any(page => page.pieces.any(piece => piece.may_take_room())) {
    join_pages(edit pages, question, line)
  }
}

// A speech's question is its last page with letters. If none has any, it's the first with a name,
// since the game may be giving the question that way.
fn find_question(pages: [Page]) -> Size? {
  pages.find_last_where(page => page.pieces.any(piece => piece.has_letters()))
    else pages.find_where(page => page.pieces.any(piece => piece.item is :name(_)))
}

// Adds the pages after `first` to its end. A turn among them only sets the mood.
fn join_pages(edit pages: List<Page>, first: Size, line: Int) {
  for page in take pages.split_off(first + 1) {
    edit pieces = pages[first].pieces
    if page.starts_turn and page.turn is some(turn) {
      pieces.push(Piece { line, item: :mood(turn.mood) })
    }

    pieces.append(take page.pieces)
  }
}
