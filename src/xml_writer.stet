// Writes an XML document, with a line for each tag or element of text.
//
// It's well formed whatever the data is: names can only be literals, an element is closed by the
// call that opened it, and values only get in by `escaped`.

pub type Writer { output: Text, depth: Size }

// An attribute with no value is left out.
pub type Attribute = (Literal, Text?)

// Returns the document, without a line break at its end.
pub fn document(root: Literal, attributes: [Attribute], add_children: fn(edit Writer)) -> Text {
  var writer = Writer { output: `<?xml version="1.0" encoding="UTF-8"?>`, depth: 0 }
  writer.element(root, attributes, add_children)
  take writer.output
}

pub fn Writer.element(
  edit self,
  name: Literal,
  attributes: [Attribute],
  add_children: fn(edit Writer),
) {
  @begin_line()
  @output.add("<{name}")
  for (key, value) in attributes {
    if value is some(text) { @output.add(" {key}=\"{escaped(text, is_quoted: true)}\"") }
  }

  @output.add(">")
  @depth += 1
  add_children(edit self)
  @depth -= 1
  @begin_line()
  @output.add("</{name}>")
}

pub fn Writer.leaf(edit self, name: Literal, text: Str) {
  @begin_line()
  @output.add("<{name}>{escaped(text)}</{name}>")
}

fn Writer.begin_line(edit self) {
  @output.push('\n')
  for _ in 0..@depth { @output.add("  ") }
}

fn escaped(text: Str, is_quoted: Bool = false) -> Text {
  // Nothing in it can begin or end a tag or a value, and it has only characters that XML allows.
  claim every code in utf8_chars(result) { is_harmless(code, is_quoted) }
  claim has_no_bare_ampersand(result)

  var output = ""
  for c in text.chars {
    invariant every code in utf8_chars(output) { is_harmless(code, is_quoted) }
    invariant has_no_bare_ampersand(output)

    match c {
      '&' => output.add("&amp;")
      '<' => output.add("&lt;")
      '>' => output.add("&gt;")
      '"' if is_quoted => output.add("&quot;")

      // XML has no way to write these, even as references.
      '\u{0}'..='\u{8}' | '\u{b}' | '\u{c}' | '\u{e}'..='\u{1f}' | '\u{fffe}' | '\u{ffff}' =>
        output.add("\u{fffd}")
      else => output.push_char(c)
    }
  }

  output
}

// The ranges are those of `Char` in XML 1.0.
spec fn is_harmless(code: Int, is_quoted: Bool) -> Bool {
  code is 0x9 | 0xa | 0xd | 0x20..=0xd7ff | 0xe000..=0xfffd | 0x1_0000..=0x10_ffff
    and code != '<'
    and code != '>'
    and not (is_quoted and code == '"')
}

spec fn has_no_bare_ampersand(text: [u8]) -> Bool {
  every at, byte in text {
    byte != '&'
      or appears_at(text, "&amp;", at)
      or appears_at(text, "&lt;", at)
      or appears_at(text, "&gt;", at)
      or appears_at(text, "&quot;", at)
  }
}
