// Everything that Unicode counts as ending a line.
table Ending          | chars: Str {
  lf                  | "\n"
  cr_lf               | "\r\n"
  cr                  | "\r"
  vertical_tab        | "\u{b}"
  form_feed           | "\u{c}"
  next_line           | "\u{85}"
  line_separator      | "\u{2028}"
  paragraph_separator | "\u{2029}"
}

data Written { has_item: Bool, has_comment: Bool, ending: Ending }

test "however its lines end, a file is refused or has every item read" (lines: List<Written>) {
  var text = "", written = List<Text>()
  for i, line in lines {
    if line.has_item {
      text += "item{i} "
      written.push("item{i}")
    }

    if line.has_comment { text += "# A note." }
    text += line.ending.chars
  }

  var read = List<Text>()
  each_line(text, (edit line) => read.push(line.word("an item"))) catch _ {
    expect lines.any(line => line.ending is not :lf | :cr_lf)
    return
  }

  expect read == written
}

test "every short line is read up to a word that starts with #, or refused for a # in a word" {
  var line = ""
  for _ in 0..5 { line += each("a", "é", "#", " ", "\t") }
  words = line.words().map(word => copy word)
  written = words[..words.find_where(word => word.starts_with("#")) else words.size]

  var read = List<Text>()
  each_line("\n{line}", (edit item) => {
    while not item.words.is_empty() { read.push(item.word("a word")) }
  }) catch bad {
    expect written.any(word => word.contains("#")) and bad.line == 2
    return
  }

  expect read == written and not written.any(word => word.contains("#"))
}

test "a comment may be indented by any kind of space" {
  each_line(
    "\n{each("\u{a0}", "\u{3000}", "\u{feff}")}# A note.",
    (edit _) => panic("it's a comment"),
  )
}
