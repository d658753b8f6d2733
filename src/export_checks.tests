import ./helpers { described_log }
import ./history
import ./inventory { inventory_of, rim }

test "every missing coordinate and unusable channel name is reported, and just once" {
  expect inventory_of("""
    station TOP latitude=0 elevation=0
    station CAMP
    visit 2024-01-01 TOP
      install R2
      record 00.HHZ R2:1 rate=1
    visit 2024-01-01 CAMP
      install R1
      record Z. R1:1 rate=1
      record VO.00.HHZ R1:1 rate=1
      record A..B R1:1 rate=1
    calibration 2024-02-01 R1:1 gain=5
    visit 2024-03-01 CAMP
      stop Z.
    """) fails Unexportable {
    problems: [
      "station CAMP has no latitude",
      "station CAMP has no longitude",
      "station CAMP has no elevation",
      "channel A..B at CAMP isn't named CODE or LOCATION.CODE",
      "channel VO.00.HHZ at CAMP isn't named CODE or LOCATION.CODE",
      "channel Z. at CAMP isn't named CODE or LOCATION.CODE",
      "station TOP has no longitude",
    ],
  }
}

// Records the channel in each year whose mark isn't a space. A new digit is a new rate.
fn recorded_in(years: Str, channel: Str) -> Text {
  var text = "", before: u8 = ' '
  for at, mark in "{years} ".bytes {
    if mark == before { continue }
    text.add("visit {2000 + at}-01-01 RIM\n")
    if before != ' ' { text.add("stop {channel}\n") }
    if mark != ' ' { text.add("record {channel} R1:1 rate={Char(mark)}\n") }
    before = mark
  }

  text
}

test "two names for one channel are refused exactly if they're recorded at once" (
  marks: [(Bool?, Bool?); 6],
) {
  bare = marks.map(((mark, _)) => mark_text(mark)).join("")
  located = marks.map(((_, mark)) => mark_text(mark)).join("")
  found = history.read(described_log("""
    {rim}
    visit 1999-01-01 RIM
      install R1
    {recorded_in(bare, "Z")}
    {recorded_in(located, "00.Z")}
    """))
  if marks.find_where(((one, other)) => one is not none and other is not none) is some(at) {
    expect inventory.of(found, "00") fails Unexportable {
      problems: ["channels Z and 00.Z at RIM would both be 00.Z at {2000 + at}-01-01T00:00:00Z"],
    }
  } else {
    channels = inventory.of(found, "00").stations.flat_map(station => station.channels)
    expect channels.all(channel => channel.location == "00" and channel.code == "Z")
    expect channels.sum(channel => channel.periods.size) == found.periods().size
  }
}

fn mark_text(mark: Bool?) -> Text {
  mark.map(is_fast => if is_fast { "2" } else { "1" }) else " "
}
