// Finds what keeps a station from being exported, though its log has no mistakes.
import ./catalog { Station }
import ./inventory { Code }
import ./timeline { Timelines }
import ./times { time_text }

pub data Unexportable { problems: List<Text> }

pub fn problems_of(station: Station, timelines: Timelines) -> List<Text> {
  claim result.is_empty() == is_exportable(station, timelines)

  var problems = List<Text>()
  if station.latitude is none { problems.push("station {station.code} has no latitude") }
  if station.longitude is none { problems.push("station {station.code} has no longitude") }
  if station.elevation is none { problems.push("station {station.code} has no elevation") }
  channels = timelines.keys().sorted()
  for at, channel in channels {
    invariant problems.is_empty()
      == (has_position(station) and channels[..at].all(name => is_usable(name)))

    if channel.count(".") > 1 or channel.ends_with(".") {
      problems.push("channel {channel} at {station.code} isn't named CODE or LOCATION.CODE")
    }
  }

  problems
}

// With 00 as the default, HHZ and 00.HHZ become one channel, whose periods mustn't overlap.
pub fn clashes(station: Text, timelines: Timelines, default_location: Code?) -> List<Text> {
  claim result.is_empty() == has_no_clash(timelines, default_location)

  location = default_location else return []
  var problems = List<Text>()
  names = timelines.keys().sorted()
  for at, name in names {
    invariant problems.is_empty()
      == names[..at].all(earlier => is_apart_from_twin(timelines, earlier, location))

    if name.has('.') { continue }
    twin = "{location}.{name}"
    theirs = timelines.get(twin) else continue
    time = timelines[name].first_overlap(theirs) else continue
    problems.push(
      "channels {name} and {twin} at {station} would both be {twin} at {time_text(time)}"
    )
  }

  problems
}

pub spec fn is_exportable(station: Station, timelines: Timelines) -> Bool {
  has_position(station) and every channel, _ in timelines { is_usable(channel) }
}

spec fn has_position(station: Station) -> Bool {
  station.latitude is not none and station.longitude is not none and station.elevation is not none
}

spec fn is_usable(channel: Text) -> Bool { channel.count(".") <= 1 and not channel.ends_with(".") }

// Whether no channel is recorded at the same time as one that has the default before its name.
pub spec fn has_no_clash(timelines: Timelines, default_location: Code?) -> Bool {
  location = default_location else return true
  every name, _ in timelines { is_apart_from_twin(timelines, name, location) }
}

spec fn is_apart_from_twin(timelines: Timelines, name: Text, location: Code) -> Bool {
  if name.has('.') { return true }
  ours = timelines.get(name) else return true
  every twin, theirs in timelines {
    if twin == "{location}.{name}" { ours.is_apart_from(theirs) }
  }
}
