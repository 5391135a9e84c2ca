// Turns sentences into lines that fit a terminal.
import unicode/wrapping

pub const page_width = 78

// Wraps the text, and ends every line with a line feed. `lead` starts the first line, and the other
// lines are indented to match it.
pub fn hanging(lead: Str, text: Str) -> Text {
  rows = wrapping.at_spaces(text, F64(page_width - lead.size), word => F64(word.char_count()))
  var output = ""
  for index, row in rows {
    margin = if index == 0 { lead } else { " ".repeat(lead.size) }
    output.add("{margin}{row}".trim_end())
    output.push('\n')
  }

  output
}

pub fn paragraph(text: Str) -> Text { hanging("", text) }

pub fn capitalized(text: Str) -> Text {
  first = text.first_bytes(1)
  "{first.upper_ascii()}{text[first.size..]}"
}

pub fn listed(items: [Text]) -> Text {
  if items.size < 2 { return items.join("") }
  "{items[..items.size - 1].join(", ")} and {items[items.size - 1]}"
}

expect listed(["a"]) == "a" and listed(["a", "b", "c"]) == "a, b and c"
expect hanging("1. ", "word ".repeat(16)) == "1. {"word ".repeat(14)}word\n   word\n"
expect capitalized("the Bishop") == "The Bishop"
expect capitalized("") == ""
