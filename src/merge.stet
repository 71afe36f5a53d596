// Combines two edits of one page: a bundle's own, and the incoming one that it would replace.
import ./page { Body, Content, MenuLabel, Title }
import ./sections
import ./shared_lines

// `ending` is the line break after the last line, which a text may have or lack.
pub type Part = title | menu_label | text | ending

// What each version has at one place, which is a line, the gap between two, or a whole section.
pub data Piece { part: Part, start: List<Text>, own: List<Text>, incoming: List<Text> }

// How a person settles a conflict.
pub type Answer = keep | take_incoming | typed(Body)

pub fn Piece.is_conflict(self) -> Bool {
  claim result == (@own != @start and @incoming != @start and @own != @incoming)

  @outcome() is none
}

// Returns none for a conflict.
fn Piece.outcome(self) -> List<Text>? {
  if @own == @start { return @incoming }
  if @incoming == @start or @incoming == @own { @own } else { none }
}

pub fn Piece.settled_by(self, answer: Answer) -> List<Text> {
  match answer {
    :keep => @own
    :take_incoming => @incoming
    :typed(words) => split(words)
  }
}

// The three versions, side by side and in order.
pub fn pieces(start: Content, own: Content, incoming: Content) -> List<Piece> {
  (was, mine, theirs) = (split(start.body), split(own.body), split(incoming.body))
  heading: List<Piece> = [
    Piece { part: :title, start: [start.title], own: [own.title], incoming: [incoming.title] },
    Piece {
      part: :menu_label,
      start: [start.menu_label],
      own: [own.menu_label],
      incoming: [incoming.menu_label],
    },
    Piece { part: :ending, start: ending(start), own: ending(own), incoming: ending(incoming) },
  ]

  heading + text_pieces(was, mine, theirs)
}

pub fn split(text: Str) -> List<Text> {
  if text.is_empty() { return [] }
  (text.strip_suffix("\n") else text).split('\n').list().map(line => Text(line))
}

fn ending(content: Content) -> List<Text> {
  if content.body.ends_with("\n") { ["\n"] } else { [] }
}

fn text_pieces(start: [Text], own: [Text], incoming: [Text]) -> List<Piece> {
  (mine, theirs) = shared_lines.line_up(start, own, incoming)
  sections.extents(mine, theirs).map(extent => Piece {
    part: :text,
    start: mine[extent.from..extent.to].flat_map(it => it.was),
    own: mine[extent.from..extent.to].flat_map(it => it.now),
    incoming: theirs[extent.from..extent.to].flat_map(it => it.now),
  })
}

// Why there's no page to save.
pub table Obstacle | advice: Str {
  conflict         | "Settle each conflict first."
  too_long         | "Together they'd be over 20,000 characters. Shorten one of them first."
  bad_title        | "Give the page a title of up to 120 characters."
  bad_menu_label   | "Keep the menu label to 30 characters."
}

// `answers` settles the conflicts, in their order.
pub fn combine(all: [Piece], answers: [Answer]) -> Content fails Obstacle {
  outcomes = settle(all, answers) else fail Obstacle.conflict
  title = Title.of(lines_of(:title, all, outcomes).join(" ")) else fail Obstacle.bad_title
  menu_label =
    MenuLabel.of(lines_of(:menu_label, all, outcomes).join(" ")) else fail Obstacle.bad_menu_label
  text = lines_of(:text, all, outcomes).join("\n") + lines_of(:ending, all, outcomes).join("")
  Content { title, menu_label, body: Body.of(text) else fail Obstacle.too_long }
}

// What goes at each place, if there's one answer for each conflict.
fn settle(all: [Piece], answers: [Answer]) -> List<List<Text>>? {
  // Wherever there's no conflict, the result has what either side changed, and nothing else.
  claim if result is some(settled) {
    settled.size == all.size and every i in 0..all.size {
      (piece, lines) = (all[i], settled[i])
      if piece.is_conflict() {
        any answer in answers { lines == piece.settled_by(answer) }
      } else {
        (piece.own == piece.start or lines == piece.own)
          and (piece.incoming == piece.start or lines == piece.incoming)
          and (lines == piece.own or lines == piece.incoming)
      }
    }
  }

  claim (result is none) == (answers.size != all.count(piece => piece.is_conflict()))

  var outcomes = List<List<Text>>(), used = 0
  for piece in all {
    if piece.outcome() is some(lines) {
      outcomes.push(lines)
    } else {
      outcomes.push(piece.settled_by(try answers.get(used)))
      used += 1
    }
  }

  if used == answers.size { outcomes } else { none }
}

fn lines_of(part: Part, all: [Piece], outcomes: [List<Text>]) -> List<Text> {
  var lines = List<Text>()
  for i, piece in all {
    if piece.part == part { lines.extend(outcomes[i]) }
  }

  lines
}
