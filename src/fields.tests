// Everything that Unicode counts as ending a line.
table Ending          | chars: Str {
  lf                  | "\n"
  cr_lf               | "\r\n"
  cr                  | "\r"
  vertical_tab        | "\u{b}"
  form_feed           | "\u{c}"
  next_line           | "\u{85}"
  line_separator      | "\u{2028}"
  paragraph_separator | "\u{2029}"
}

data Written { has_item: Bool, has_comment: Bool, ending: Ending }

test "however its lines end, a file is refused or has every item read" (lines: List<Written>) {
  var text = "", written = List<Text>()
  for i, line in lines {
    if line.has_item {
      text += "item{i} "
      written.push("item{i}")
    }

    if line.has_comment { text += "# A note." }
    text += line.ending.chars
  }

  var read = List<Text>()
  each_line(text, (edit line) => read.push(line.word("an item"))) catch _ {
    expect lines.any(line => line.ending is not :lf | :cr_lf)
    return
  }

  expect read == written
}
