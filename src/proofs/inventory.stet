// What the claims about an inventory mean. Only claims use these definitions.
part of inventory

spec fn is_exported_as(name: Text, default_location: Code?, location: Text, code: Text) -> Bool {
  if name.has('.') { return name == "{location}.{code}" and not location.has('.') }
  code == name and location == (default_location else "")
}

// Whether channels that are exported under the same location and code never overlap.
spec fn ExportedStation.is_unambiguous(self, timelines: Timelines) -> Bool {
  every one in @channels {
    every other in @channels { can_be_told_apart(one, other, timelines) }
  }
}

spec fn can_be_told_apart(
  one: ExportedChannel,
  other: ExportedChannel,
  timelines: Timelines,
) -> Bool {
  if one.name != other.name and one.location == other.location and one.code == other.code {
    timelines.get(one.name) is some(ours)
      and timelines.get(other.name) is some(theirs)
      and ours.is_apart_from(theirs)
  }
}

// Whether every period lies between these times, and some period reaches each of them.
spec fn is_span(start: Moment, end: Moment?, timelines: Timelines) -> Bool {
  (every _, timeline in timelines {
    every period in timeline.periods {
      start <= period.start and if end is some(last) { period.end is some(time) and time <= last }
    }
  })
    and (any _, timeline in timelines {
      any period in timeline.periods { period.start == start }
    })
    and any _, timeline in timelines {
      any period in timeline.periods { period.end == end }
    }
}

// Whether it lists each channel once, and each of a channel's periods once and in order.
spec fn ExportedStation.covers(self, timelines: Timelines) -> Bool {
  @channels.map(channel => channel.name) == timelines.keys().sorted()
    and every channel in @channels {
      timelines.get(channel.name) is some(timeline)
        and channel.periods.size == timeline.periods.size
        and every i, period in timeline.periods { channel.periods[i].describes(period, @position) }
    }
}

spec fn ExportedPeriod.describes(self, period: Period, station: Position) -> Bool {
  opaque

  @start == period.start
    and @end == period.end
    and @setup == period.setup
    and is_response_of(@response, period.setup.stages)
    and @position.latitude == station.latitude
    and @position.longitude == station.longitude
    and @position.elevation.value() == station.elevation.value() - period.setup.depth.value()
}

// A sound chain has the product of its gains, as in a build. Any other has only its first fault.
spec fn is_response_of(response: Response, stages: [Stage]) -> Bool {
  match response {
    :converts(conversion) => chain.is_sound(stages)
      and conversion.unit == stages.first()?.input_unit
      and conversion.sensitivity.is_product_of(stages.map(stage => stage.gain))
    :faulty(fault) => not chain.is_sound(stages) and chain.is_first_fault(fault, stages)
  }
}

// Two names are only exported alike if one of them is the other with the default before it.
proof fn twins_are_apart(
  timelines: Timelines,
  default_location: Code?,
  one: ExportedChannel,
  other: ExportedChannel,
) {
  require default_location is not none, has_no_clash(timelines, default_location)
  require timelines.has(one.name), timelines.has(other.name)
  require is_exported_as(one.name, default_location, one.location, one.code)
  require is_exported_as(other.name, default_location, other.location, other.code)

  claim can_be_told_apart(one, other, timelines)
}
