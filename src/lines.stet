// Splits a log into lines such as `record HHZ Q1:1 rate=100`, and reads the values in them.
import ./directions { Azimuth }
import ./measures { Measure }
import ./numbers { Number }
import ./times
import ./words

pub data LogFile { name: Text, contents: List<u8> }
pub data FileLine { file: Text, line: Int }
pub data Mistake { written_at: FileLine, message: Text }
pub data Mistakes { list: List<Mistake> }

// A word that may be given is in brackets.
pub table Keyword | usage: Str {
  sensor          | "MODEL input=UNIT output=UNIT gain=NUMBER [paths=A,B,C] [axes=AZIMUTH/DIP,...] [frequency=HZ]"
  amplifier       | "MODEL input=UNIT output=UNIT gain=NUMBER [paths=A,B,C]"
  recorder        | "MODEL input=UNIT gain=NUMBER [paths=A,B,C]"
  instrument      | "SERIAL model=MODEL"
  station         | "CODE [name=TEXT] [latitude=DEGREES] [longitude=DEGREES] [elevation=METERS]"
  calibration     | "TIME SERIAL:PATH gain=NUMBER [note=TEXT]"
  visit           | "TIME STATION [note=TEXT]"
  install         | "SERIAL..."
  remove          | "SERIAL..."
  swap            | "OLD_SERIAL NEW_SERIAL"
  place           | "SERIAL [azimuth=DEGREES] [depth=METERS]"
  plug            | "FROM_SERIAL:PATH TO_SERIAL:PATH"
  unplug          | "FROM_SERIAL:PATH TO_SERIAL:PATH"
  record          | "CHANNEL SERIAL:PATH rate=NUMBER"
  stop            | "CHANNEL..."
}

pub data Line {
  written_at: FileLine,
  keyword: Keyword,
  operands: List<Text>,
  settings: Map<Text, Text>,
}

const name_characters = ascii_set_where(c => c.is_letter() or c.is_digit() or c is '.' | '-' | '_')

// Leaves out blank lines and comments.
pub fn split(files: [LogFile]) -> List<Line> {
  var lines = List<Line>(), mistakes = List<Mistake>()
  for file in files {
    contents = file.contents.strip_prefix("\u{feff}") else file.contents[..]
    for index, bytes in contents.split('\n').list() {
      line = split_line(FileLine { file: file.name, line: index + 1 }, bytes) catch mistake {
        mistakes.push(mistake)
        continue
      }

      if take line is some(found) { lines.push(found) }
    }
  }

  fail_if_any(mistakes)
  lines
}

// Returns the last line, if it has no line end.
pub fn LogFile.unended_line(self) -> FileLine? {
  if @contents.is_empty() or @contents.ends_with("\n") { return none }
  FileLine { file: @name, line: @contents.count(byte => byte == '\n') + 1 }
}

// Carries on past a line with a mistake, and then fails with all that were found.
pub fn read_each(log: [Line], read_line: fn(Line) fails Mistake) {
  var mistakes = List<Mistake>()
  for line in log {
    read_line(line) catch mistake { mistakes.push(mistake) }
  }

  fail_if_any(mistakes)
}

fn fail_if_any(take mistakes: List<Mistake>) {
  if not mistakes.is_empty() { fail Mistakes { list: mistakes } }
}

fn split_line(written_at: FileLine, bytes: [u8]) -> Line? {
  text = bytes.utf8() else fail written_at.mistake("this line isn't UTF-8")
  found = words.split(text.trim_suffix("\r")) catch e { fail written_at.mistake(e.message) }
  first = try found.first()
  keyword = Keyword.from_name(first) else fail written_at.mistake("a line can't begin with {first}")

  var line = Line { written_at, keyword, operands: [], settings: Map() }
  for word in found[1..] {
    (key, some(value)) = word.cut('=') else {
      line.operands.push(word)
      continue
    }

    if not keyword.takes(key) { fail line.misuse("unexpected {key}=") }
    if line.settings.has(key) { fail written_at.mistake("{key}= is given twice") }
    line.settings[key] = value
  }

  line
}

fn Keyword.takes(self, key: Str) -> Bool {
  prefix = "{key}="
  @usage.words().any(word => word.trim_prefix("[").starts_with(prefix))
}

pub fn FileLine.mistake(self, take message: Text) -> Mistake {
  Mistake { written_at: self, message }
}

pub fn Line.mistake(self, take message: Text) -> Mistake { @written_at.mistake(message) }

pub fn Line.misuse(self, problem: Str = "wrong number of words") -> Mistake {
  @mistake("{problem}, expected: {@keyword.name} {@keyword.usage}")
}

pub fn Line.required(self, key: Str) -> Text {
  value = @settings.get(key) else fail @misuse("{key}= is missing")
  if value.is_blank() { fail @mistake("{key}= is empty") }
  value
}

pub fn Line.number(self, key: Str) -> Number {
  text = @required(key)
  Number.read(text) else fail @mistake("{key}={text} is zero, out of range or not a number")
}

// Returns none if the setting isn't given.
pub fn Line.measure(self, key: Str) -> Measure? {
  text = try @settings.get(key)
  Measure.read(text) else fail @mistake("{key}={text} isn't a number")
}

pub fn Line.azimuth(self, degrees: Measure) -> Azimuth {
  Azimuth.of(degrees) else fail @mistake("an azimuth has to be from 0 to below 360, not {degrees}")
}

// Names become the names of files, so they have only characters that are safe there.
pub fn Line.name(self, word: Str) -> Text {
  if word.get(0) is some(first)
      and (first.is_letter() or first.is_digit())
      and word.bytes.all(c => name_characters.has(c)) {
    return word
  }

  fail @mistake("\"{word}\" isn't a name: use A-Z, a-z and 0-9, and after the first also . - _")
}

pub fn Line.time(self, word: Str) -> Moment {
  times.read(word) else fail @mistake("{word} isn't a time such as 2024-03-09 or 2024-03-09T14:30")
}

pub FileLine is Shown {
  fn text(self) -> Text { "{@file}:{@line}" }
}

pub Mistake is Shown {
  fn text(self) -> Text { "{@written_at}: {@message}" }
}
