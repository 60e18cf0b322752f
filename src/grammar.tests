fn complaint(source: Str) -> Text {
  _ = parse(source) catch mistake { return mistake.message() }
  "accepted"
}

fn spelled(shoots: [Shoot]) -> List<Text> {
  shoots.map(shoot => "{shoot.name} {shoot.turn} {shoot.size}%")
}

test "a grammar is read, with its comments and blank lines skipped" {
  grammar = parse(
    "\u{feff}# mine\r\nstart -> a -5, b 5 50%\r\n\nwobble 3\na 20->a 0,b 60 # fork\na 9 ->\nb 6 ->"
  )
  expect spelled(grammar.roots) == ["a -5 100%", "b 5 50%"]
  expect grammar.wobble == 3
  [fork, end] = grammar.rules_for("a") else panic("two rules")
  expect fork.length == 20 and spelled(fork.shoots) == ["a 0 100%", "b 60 100%"]
  expect end.length == 9 and end.shoots.is_empty()
}

expect complaint("\u{feff}\u{feff}start -> a 0\na 9 ->") == "accepted"

test "every starter is well formed" { expect complaint(each(Starter.all).source) == "accepted" }

test "a mistake is reported with its line" {
  expect parse("\nstem") fails :on_line(2, :bad_line)
  expect parse("a 5 ->") fails :on_line(1, :bad_length)
  expect parse("a 241 ->") fails :on_line(1, :bad_length)
  expect parse("a 9 -> a") fails :on_line(1, :bad_shoot)
  expect parse("a 9 -> a 0,") fails :on_line(1, :bad_shoot)
  expect parse("a 9 -> a 181") fails :on_line(1, :bad_turn)
  expect parse("a 9 -> a 0 80") fails :on_line(1, :bad_size)
  expect parse("a 9 -> a 0 0%") fails :on_line(1, :bad_size)
  expect parse("wobble -1") fails :on_line(1, :bad_wobble)
  expect parse("wobble 1\nwobble 2") fails :on_line(2, :repeated)
  expect parse("start -> a 0\nstart -> a 0") fails :on_line(2, :repeated)
  expect parse("start ->") fails :on_line(1, :empty_start)
  expect complaint("start -> a 0\na 9 -> b 0") == "line 2: there's no rule for \"b\""
  expect complaint("a 9 ->") == "there's no line such as \"start -> stem 0\""
}

test "a damaged grammar is refused, or has a rule for every shoot" (position: u16, byte: u8) {
  var bytes = copy Starter.lightning.source.bytes
  bytes[Int(position) % bytes.size] = byte
  grammar = parse(bytes) catch _ { return }
  expect not grammar.roots.is_empty()
  for root in grammar.roots { expect not grammar.rules_for(root.name).is_empty() }
  for _, rules in grammar.rules {
    for rule in rules {
      for shoot in rule.shoots { expect not grammar.rules_for(shoot.name).is_empty() }
    }
  }
}
