import ./lines { LogFile, Mistakes }

pub fn log(text: Str) -> List<LogFile> { [LogFile { name: "log", contents: copy text.bytes }] }

// Returns the mistakes that the work fails with, one on each line.
pub fn mistakes_in(work: fn() fails Mistakes) -> Text {
  work() catch mistakes { return mistakes.list.map(mistake => "{mistake}").join("\n") }
  ""
}
