// Puts text in the order that a browser draws it, for tests. This is Unicode's bidirectional
// algorithm (UAX 9), less its rules for brackets, Arabic digits and the signs around a number.
import unicode { Script }

pub const leftward_scripts: List<Script> = [
  :adlam,
  :arabic,
  :avestan,
  :chorasmian,
  :cypriot,
  :elymaic,
  :garay,
  :hanifi_rohingya,
  :hatran,
  :hebrew,
  :imperial_aramaic,
  :inscriptional_pahlavi,
  :inscriptional_parthian,
  :kharoshthi,
  :lydian,
  :mandaic,
  :manichaean,
  :mende_kikakui,
  :meroitic_cursive,
  :meroitic_hieroglyphs,
  :nabataean,
  :nko,
  :old_hungarian,
  :old_north_arabian,
  :old_sogdian,
  :old_south_arabian,
  :old_turkic,
  :old_uyghur,
  :palmyrene,
  :phoenician,
  :psalter_pahlavi,
  :samaritan,
  :sidetic,
  :sogdian,
  :syriac,
  :thaana,
  :yezidi,
]

pub type Direction = rightward | leftward | number | neutral

// A character with its accents, or an isolate that's already in order.
type Piece { direction: Direction, drawn: Text }

pub fn direction_of(char: Char) -> Direction {
  script = unicode.script(char)
  if char is '0'..='9' {
    :number
  } else if leftward_scripts.has(script) {
    :leftward
  } else if script == :common and not unicode.is_letter(char) {
    :neutral
  } else {
    :rightward
  }
}

fn pieces_of(text: Str) -> List<Piece> {
  var pieces = List<Piece>(), isolated: Text? = none
  for char in text.chars {
    if edit isolated is some(inside) and char != '\u{2069}' {
      inside.push_char(char)
    } else if char == '\u{2067}' {
      isolated = ""
    } else if char == '\u{2069}' {
      inside = isolated.take() else panic("no isolate is open")
      pieces.push(Piece { direction: :neutral, drawn: as_drawn(inside, :leftward) })
    } else if char == '\u{200e}' {
      pieces.push(Piece { direction: :rightward, drawn: "" })
    } else if unicode.category(char) is :nonspacing_mark and edit pieces.last() is some(base) {
      base.drawn.push_char(char)
    } else {
      pieces.push(Piece { direction: direction_of(char), drawn: "{char}" })
    }
  }

  if isolated is not none { panic("an isolate is left open") }
  pieces
}

// Returns how many times each piece is turned around.
fn levels_of(pieces: [Piece], base: Direction) -> List<Int> {
  // A number after a rightward letter counts as one. Any other pulls its neighbors leftward.
  var directions = List<Direction>(), last_letter = base
  for piece in pieces {
    if piece.direction is :rightward | :leftward { last_letter = piece.direction }
    directions.push(
      if piece.direction == :number and last_letter == :rightward {
        :rightward
      } else {
        piece.direction
      }
    )
  }

  pulls = directions.map(each => if each == :number { Direction.leftward } else { each })
  List.filled_by(pieces.size, at => {
    before = pulls[..at].last_where(pull => pull != :neutral) else base
    after = pulls[at..].first_where(pull => pull != :neutral) else base
    direction = if directions[at] != :neutral {
      directions[at]
    } else if before == after {
      before
    } else {
      base
    }

    if direction == :leftward {
      1
    } else if direction == :number or base == :leftward {
      2
    } else {
      0
    }
  })
}

// Returns the characters that show, from left to right, on a line that runs in this direction.
pub fn as_drawn(text: Str, base: Direction) -> Text {
  pieces = pieces_of(text)
  levels = levels_of(pieces, base)
  var order = List.filled_by(pieces.size, at => at)
  for level in [2, 1] {
    order = order.chunks_by(at => levels[at] >= level).flat_map(run => {
      if levels[run[0]] >= level { run.reversed() } else { copy run }
    })
  }

  order.map(at => copy pieces[at].drawn).join("")
}

expect as_drawn("𞤀𞤣 · 15 m", :rightward) == "15 · 𞤣𞤀 m"
expect as_drawn("אב'\u{200e} · 15 m", :rightward) == "בא' · 15 m"
expect as_drawn("\u{2067}אב 12 cd'\u{2069} · 15 m", :rightward) == "'cd 12 בא · 15 m"
