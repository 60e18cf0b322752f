// The small grammar by which splits fork. grammars/frost.txt explains how to write one.
//
// Every rule draws one branch before it forks, so no grammar can loop without growing.
import ./encoding

const frost_source: Str = embed "grammars/frost.txt"
const fern_source: Str = embed "grammars/fern.txt"
const lightning_source: Str = embed "grammars/lightning.txt"
const coral_source: Str = embed "grammars/coral.txt"

pub table Starter | source: Str {
  frost           | frost_source
  fern            | fern_source
  lightning       | lightning_source
  coral           | coral_source
}

pub type Length = Int where 6 <= it <= 240
pub type Turn = Int where -180 <= it <= 180
pub type Wobble = Int where 0 <= it <= 180
pub type Percent = Int where 1 <= it <= 100

// A split that opens at the end of a branch. It turns clockwise from its parent, in degrees.
//
// It's unique so that no rule can be copied. A copy for each of a rule's shoots would take memory
// by the square of their number.
pub unique type Shoot { pub name: Text, pub turn: Turn, pub size: Percent }

pub data Rule { length: Length, shoots: List<Shoot> }

// Only `parse` makes one, so there's at least one root, and every shoot's name has a rule.
pub type Grammar {
  pub readonly roots: List<Shoot>,
  pub readonly wobble: Wobble,
  rules: Map<Text, List<Rule>>,
}

pub fn Grammar.rules_for(self, name: Str) -> [Rule] {
  from self

  @rules.get(name) else panic("parse found a rule for every shoot")
}

pub table Problem | message: Str {
  bad_line        | "expected a rule such as \"stem 20 -> stem 0, twig 60\", \"start -> ...\" or \"wobble 5\""
  bad_length      | "a length has to be a whole number from 6 to 240"
  bad_shoot       | "expected a name, a turn and perhaps a size, as in \"twig -60 80%\", between commas"
  bad_turn        | "a turn has to be a whole number of degrees from -180 to 180"
  bad_size        | "a size has to be from 1% to 100%"
  bad_wobble      | "the wobble has to be a whole number of degrees from 0 to 180"
  repeated        | "\"start\" and \"wobble\" may each be given only once"
  empty_start     | "\"start\" needs at least one name after its arrow"
  unreadable      | "this isn't UTF-8 or UTF-16, so save the file as one of those"
}

pub type Mistake = on_line(Int, Problem) | unknown_name(Int, Text) | no_start

pub fn Mistake.message(self) -> Text {
  match self {
    :on_line(number, problem) => "line {number}: {problem.message}"
    :unknown_name(number, name) => "line {number}: there's no rule for \"{name}\""
    :no_start => "there's no line such as \"start -> stem 0\""
  }
}

type Line = blank | wobble(Wobble) | start(List<Shoot>) | rule(Text, Rule)

fn parse_size(word: Str) -> Percent? { Percent.of(try (try word.strip_suffix("%")).to_int()) }

fn parse_shoot(text: Str) -> Shoot {
  words = text.words().list()
  if not 2 <= words.size <= 3 { fail Problem.bad_shoot }
  degrees = words[1].to_int() else fail Problem.bad_turn
  turn = Turn.of(degrees) else fail Problem.bad_turn
  size = parse_size(words.get(2) else "100%") else fail Problem.bad_size
  Shoot { name: words[0], turn, size }
}

fn parse_shoots(text: Str) -> List<Shoot> {
  if text.is_blank() { [] } else { text.split(',').map(part => parse_shoot(part)) }
}

// A comment may have any bytes, such as those of an old code page.
fn parse_line(line: [u8]) -> Line {
  text = line.cut('#').0.utf8() else fail Problem.unreadable
  (head, after_arrow) = text.cut_text("->")
  match (head.words().list(), after_arrow) {
    ([], none) => :blank
    (["wobble", word], none) => {
      degrees = word.to_int() else fail Problem.bad_wobble
      :wobble(Wobble.of(degrees) else fail Problem.bad_wobble)
    }
    (["start"], some(shoots)) => {
      if shoots.is_blank() { fail Problem.empty_start }
      :start(parse_shoots(shoots))
    }
    ([name, word], some(shoots)) => {
      number = word.to_int() else fail Problem.bad_length
      length = Length.of(number) else fail Problem.bad_length
      :rule(name, Rule { length, shoots: parse_shoots(shoots) })
    }
    else => fail Problem.bad_line
  }
}

pub fn parse(contents: [u8]) -> Grammar {
  var roots: List<Shoot>? = none, wobble: Wobble? = none, rules = Map<Text, List<Rule>>()
  var first_uses = Map<Text, Int>()
  for index, bytes in encoding.decode(contents, :grammar).lines() {
    number = index + 1
    line = parse_line(bytes) catch problem { fail Mistake.on_line(number, problem) }
    match take line {
      :blank => {}
      :wobble(degrees) => {
        if wobble is not none { fail Mistake.on_line(number, :repeated) }
        wobble = degrees
      }
      :start(shoots) => {
        if roots is not none { fail Mistake.on_line(number, :repeated) }
        for shoot in shoots { _ = first_uses.get_or_insert(shoot.name, number) }
        roots = shoots
      }
      :rule(name, rule) => {
        for shoot in rule.shoots { _ = first_uses.get_or_insert(shoot.name, number) }
        rules.get_or_insert(name, []).push(rule)
      }
    }
  }

  for name, number in first_uses {
    if not rules.has(name) { fail Mistake.unknown_name(number, name) }
  }

  Grammar { roots: roots else fail Mistake.no_start, wobble: wobble else 0, rules }
}

pub fn Starter.grammar(self) -> Grammar {
  parse(@source) catch _ { panic("the starter grammars are well formed") }
}
