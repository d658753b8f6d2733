import ./lines { LogFile, Mistakes }
import ./measures { Measure }

pub fn measure(text: Str) -> Measure { Measure.read(text) else panic("{text} is a number") }

// A log of one file. Join several with `+`.
pub fn log(text: Str, name: Str = "log") -> List<LogFile> {
  [LogFile { name, contents: copy text.bytes }]
}

// Returns the mistakes that the work fails with, one on each line.
pub fn mistakes_in(work: fn() fails Mistakes) -> Text {
  work() catch mistakes { return mistakes.list.map(mistake => "{mistake}").join("\n") }
  ""
}

// Descriptions for tests to share, to go in a file of their own before the dated lines.
pub const descriptions = """
  sensor ONE input=m/s output=V gain=100 paths=Z
  sensor THREE input=m/s output=V gain=200 paths=Z,N,E axes=0/-90,0/0,90/0 frequency=5
  amplifier AMP input=V output=V gain=10
  recorder REC input=V gain=1000 paths=1,2
  sensor MIC input=Pa output=mV gain=7 paths=Z
  amplifier DUAL input=mV output=V gain=-3 paths=1,2
  recorder MONO input=mV gain=64
  instrument M1 model=MIC
  instrument D1 model=DUAL
  instrument Q1 model=MONO
  instrument S1 model=ONE
  instrument S2 model=ONE
  instrument T1 model=THREE
  instrument A1 model=AMP
  instrument A2 model=AMP
  instrument R1 model=REC
  instrument R2 model=REC
  station EAST latitude=1 longitude=2 elevation=100.1
  station WEST latitude=1 longitude=2 elevation=100.1
  """

pub fn described_log(text: Str) -> List<LogFile> { log(descriptions, "descriptions") + log(text) }
