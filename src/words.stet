// Splits one line of a log into words, by the rules of quotes, comments and white space.
//
// A shell's rules won't do here, since they drop apostrophes and backslashes from what staff wrote.
import scan { Scanner }

pub data Malformed { message: Text }

// A stretch of a line. `quoted` holds what's between the quotes, as it's written.
type Piece = gap | bare(Str) | quoted(Str) | unclosed_quote

const blanks = ascii_set(" \t")
const blanks_and_quote = ascii_set(" \t\"")
const plain_characters = ascii_set_where(c => c is ' '..='~' | '\t')
const line_break_problem = "this line has a line break in it: end each line with LF or CR LF"

// The line comes without its line end. Its words are returned without their quotes.
pub fn split(line: Str) -> List<Text> {
  pieces = pieces_of(line)
  check_white_space(line, pieces)

  var words = List<Text>(), start = 0
  for at in 0..=pieces.size {
    if pieces.get(at) is none | some(:gap) {
      if start < at { words.push(word_of(pieces[start..at])) }
      start = at + 1
    }
  }

  words
}

// Only this and `read_quoted` know where quotes and comments begin and end. A comment is left out.
fn pieces_of(line: Str) -> List<Piece> {
  var scanner = scan.new(line), pieces = List<Piece>()
  while scanner.peek_byte() is some(next) {
    if next == '#' and pieces.last() is none | some(:gap) { break }

    if blanks.has(next) {
      scanner.skip_while(blanks)
      pieces.push(:gap)
    } else if scanner.eat(`"`) {
      pieces.push(read_quoted(edit scanner))
    } else {
      pieces.push(:bare(scanner.eat_until_one_of(blanks_and_quote)))
    }
  }

  pieces
}

// Reads what follows an opening quote, up to and including the first quote that isn't a `\"`.
fn read_quoted(edit scanner: Scanner) -> Piece {
  start = scanner.offset()
  loop {
    _ = scanner.eat_until('"')
    inside = scanner.text_since(start)
    if not scanner.eat(`"`) { return :unclosed_quote }
    if not inside.ends_with(`\`) { return :quoted(inside) }
  }
}

fn check_white_space(line: Str, pieces: [Piece]) {
  if line.bytes.skip(0, plain_characters) == line.size { return }  // Most lines need no more.

  // Outside quotes and comments, any white space but a blank would look like a gap between two
  // words, and yet be read as part of one. It can't be seen, so it's named by its code.
  for piece in pieces {
    :bare(text) = piece else continue
    space = text.chars.first_where(c => c.is_space()) else continue
    code = "U+{Int(space).hex(4).upper_ascii()}"
    if is_line_break(space) {
      fail Malformed { message: "{line_break_problem}, not {code}" }
    }

    fail Malformed {
      message: "{code} is only allowed in double quotes or a comment: use a plain space or a tab",
    }
  }

  // Quotes and comments may hold any white space but a line break. An editor may show what follows
  // one as a new line, which they'd then hide. A CR or a form feed at the very end hides nothing.
  if line.trim_end().chars.any(c => is_line_break(c)) {
    fail Malformed { message: line_break_problem }
  }
}

fn is_line_break(c: Char) -> Bool {
  c is '\r' | '\u{b}' | '\u{c}' | '\u{85}' | '\u{2028}' | '\u{2029}'
}

// Joins the pieces between two gaps. Quotes may go around all of a word, or all after its first =.
fn word_of(pieces: [Piece]) -> Text {
  (start, rest) = if pieces is [:bare(text), ..] { (text, pieces[1..]) } else { ("", pieces) }
  if start.has('\'') {
    fail Malformed { message: "put double quotes around a value that has an apostrophe" }
  }

  is_before_value = start.is_empty() or start.find('=') == start.size - 1
  match rest {
    [] => start
    [:quoted(value)] if is_before_value => start + value.replace(`\"`, `"`)
    [:unclosed_quote] if is_before_value => fail Malformed {
      message: "a quote isn't closed, or the closing one follows a backslash",
    }
    else => fail Malformed {
      message: `double quotes go around a whole value, and one inside it is written \"`,
    }
  }
}
