import ./helpers { log, mistakes_in }
import ./lines

test "an apostrophe outside double quotes is a mistake, even if there are two" {
  text = each("station H name=Halema'uma'u", "station P name=Pu'u latitude=19.4 # Ana's fix")
  expect mistakes_in(() => _ = lines.split(log(text)))
    == "log:1: put double quotes around a value that has an apostrophe"
}

test "a double quote in the middle of a value is a mistake" {
  text = each(`station V name="The "new" vault"`, `station V name=The"new"vault`)
  expect mistakes_in(() => _ = lines.split(log(text)))
    == `log:1: double quotes go around a whole value, and one inside it is written \"`
}

test "a backslash is kept" {
  expect lines.split(log(`visit note="\\nas\field photos"`))[0].settings["note"]
    == `\\nas\field photos`
  expect lines.split(log(`visit note=D:\photos\`))[0].settings["note"] == `D:\photos\`
}

table Symbol | text: Str {
  letter     | "n"
  okina      | "ʻ"
  space      | " "
  apostrophe | "'"
  quote      | `"`
  backslash  | `\`
  hash       | "#"
  equals     | "="
  dollar     | "$"
}

// Returns none if the line is refused.
fn settings_with_name(written: Str, comment: Str) -> Map<Text, Text>? {
  found = lines.split(log("station A name={written} latitude=1 {comment}")) catch _ { return none }
  expect found.size == 1 and found[0].operands == ["A"]
  found[0].settings
}

test "a value in double quotes is read as it's written" (symbols: List<Symbol>) {
  name = symbols.map(symbol => symbol.text).join("")
  found = settings_with_name(`"` + name.replace(`"`, `\"`) + `"`, each("", "# Ana's"))
  if name.ends_with(`\`) {
    expect found is none
  } else {
    expect found == Map.of_pairs([("name", name), ("latitude", "1")])
  }
}

test "a value without them is read as it's written, or else refused" (symbols: List<Symbol>) {
  name = "n" + symbols.filter(symbol => symbol is not :space).map(symbol => symbol.text).join("")
  found = settings_with_name(name, each("", "# Ana's", `# 6"`))
  if symbols.has(:apostrophe) or symbols.has(:quote) {
    expect found is none
  } else {
    expect found == Map.of_pairs([("name", name), ("latitude", "1")])
  }
}

// All that Unicode ends a line with, and so all that an editor may show as the end of one.
table LineEnd         | text: Str {
  lf                  | "\n"
  cr_lf               | "\r\n"
  cr                  | "\r"
  vertical_tab        | "\u{b}"
  form_feed           | "\u{c}"
  next_line           | "\u{85}"
  line_separator      | "\u{2028}"
  paragraph_separator | "\u{2029}"
}

test "each line that staff can see is read, or else the log is refused" (
  rows: List<(Bool, Bool, LineEnd)>,
) {
  var text = "", expected = List<List<Text>>()
  for number, (has_step, has_comment, end) in rows {
    if has_step {
      text.add("stop C{number} ")
      expected.push(["C{number}"])
    }

    if has_comment { text.add("# Ash") }
    text.add(end.text)
  }

  found = lines.split(log(text)) catch _ {
    expect rows.any(((_, _, end)) => end is not :lf | :cr_lf)
    return
  }

  expect found.map(line => line.operands) == expected
}

test "a no-break space is a mistake, except in quotes or a comment" {
  pasted = "sensor Q input=m/s\u{a0}frequency=5 output=V gain=1"
  expect mistakes_in(() => _ = lines.split(log(pasted)))
    == "log:1: U+00A0 is only allowed in double quotes or a comment: use a plain space or a tab"

  allowed = lines.split(log("""
    station VENT name="Vent\u{a0}3"  # 40\u{202f}m from the rim
    sensor Q input=m/s\tfrequency=5 output=V gain=1
    """))
  expect allowed[0].settings["name"] == "Vent\u{a0}3" and allowed[1].settings["frequency"] == "5"
}

test "other white space is reported before any other mistake in its line" {
  text = each(
    `station VENT name="6\" pipe` + "\u{a0}#3\"\u{2009}latitude=1",
    "station VENT name=Pu'u\u{2009}latitude=1",
    "station VENT name=a\"\u{a0}\"b\u{2009}",
    "station VENT name=\"a\"#\u{2009}",
    "station VENT name=\"a\rb\"\u{2009}",
  )
  expect mistakes_in(() => _ = lines.split(log(text)))
    == "log:1: U+2009 is only allowed in double quotes or a comment: use a plain space or a tab"
}

test "a line break is named by its code only outside quotes and comments" {
  problem = "this line has a line break in it: end each line with LF or CR LF"
  (text, message) = each(
    ("stop A\rstop B", "{problem}, not U+000D"),
    ("stop A\r\r\n", "{problem}, not U+000D"),
    ("stop A's # Ash\rstop B", problem),
    ("visit note=\"open\rstop B", problem),
    ("visit note=\"open\r\r\n", "a quote isn't closed, or the closing one follows a backslash"),
  )
  expect mistakes_in(() => _ = lines.split(log(text))) == "log:1: {message}"
}

// Unicode's White_Space, but for a plain space, a tab and LF.
const other_spaces: List<Text> = [
  "000B", "000C", "000D", "0085", "00A0", "1680", "2000", "2001", "2002", "2003", "2004", "2005",
  "2006", "2007", "2008", "2009", "200A", "2028", "2029", "202F", "205F", "3000",
]

test "other white space is refused by its code, wherever it's outside quotes and comments" {
  code = each(other_spaces)
  number = code.parse_digits(16) else panic("the codes are in hexadecimal")
  space = Char.of(u32(number)) else panic("the codes are of characters")
  is_break = code is "000B" | "000C" | "000D" | "0085" | "2028" | "2029"

  // Under each character is what a space in front of it is in: q for quotes, and c for a comment.
  text = ` sensor Q#1 input="a \" #b" output=V# gain=1 # 6" "x `
  zone = `                   qqqqqqqq                   ccccccc`
  for at in 0..text.size {
    found = mistakes_in(() => _ = lines.split(log("{text[..at]}{space}{text[at..]}\r\n")))
    if zone[at] == ' ' {
      expect found.starts_with("log:1: ") and found.contains("U+{code}")
    } else if is_break and not (at == text.size - 1 and code is "000C" | "000D") {
      // A comment may end in a form feed or a CR, which hides nothing.
      expect found == "log:1: this line has a line break in it: end each line with LF or CR LF"
    } else {
      expect found == ""
    }
  }
}
