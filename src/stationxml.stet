// Lays out an inventory as FDSN StationXML 1.2, whose schema sets the order of the elements.
import ./descriptions { StageEntry }
import ./equipment { Kind }
import ./inventory { Code, ExportedChannel, ExportedPeriod, ExportedStation, Inventory, Position }
import ./measures { Measure }
import ./times { time_text }
import ./xml_writer { Attribute, Writer }

pub fn document(exported: Inventory, network: Code) -> Text {
  root: List<Attribute> = [("xmlns", "http://www.fdsn.org/xml/station/1"), ("schemaVersion", "1.2")]
  xml_writer.document("FDSNStationXML", root, xml => {
    xml.leaf("Source", "stationlog")
    xml.leaf("Created", time_text(exported.created))
    xml.element("Network", [("code", network)], inner => {
      for station in exported.stations { add_station(edit inner, station) }
    })
  })
}

fn add_station(edit parent: Writer, station: ExportedStation) {
  attributes: List<Attribute> = [
    ("code", station.code),
    ("startDate", time_text(station.start)),
    ("endDate", station.end.map(end => time_text(end))),
  ]

  parent.element("Station", attributes, xml => {
    add_position(edit xml, station.position)
    xml.element("Site", [], site => site.leaf("Name", station.name))
    for channel in station.channels {
      for period in channel.periods { add_channel(edit xml, channel, period) }
    }
  })
}

fn add_channel(edit parent: Writer, channel: ExportedChannel, period: ExportedPeriod) {
  entry = period.entry
  attributes: List<Attribute> = [
    ("code", channel.code),
    ("locationCode", channel.location),
    ("startDate", entry.start),
    ("endDate", entry.end),
  ]

  parent.element("Channel", attributes, xml => {
    if entry.problem is some(problem) {
      xml.element("Comment", [], comment => comment.leaf("Value", problem))
    }

    add_position(edit xml, period.position)
    xml.leaf("Depth", entry.depth?.json() else "0")
    if entry.azimuth is some(azimuth) { xml.leaf("Azimuth", azimuth.json()) }
    if entry.dip is some(dip) { xml.leaf("Dip", dip.json()) }
    xml.leaf("SampleRate", entry.sample_rate.json())
    add_equipment(edit xml, "Sensor", entry.stages, :sensor)
    add_equipment(edit xml, "DataLogger", entry.stages, :recorder)
    add_equipment(edit xml, "Equipment", entry.stages, :amplifier)
    if entry.sensitivity is some(sensitivity) and entry.unit is some(unit) {
      xml.element("Response", [], response => {
        add_sensitivity(edit response, sensitivity.json(), period.frequency, unit)
      })
    }
  })
}

fn add_position(edit xml: Writer, position: Position) {
  xml.leaf("Latitude", "{position.latitude}")
  xml.leaf("Longitude", "{position.longitude}")
  xml.leaf("Elevation", "{position.elevation}")
}

// Adds an element for each stage of this kind.
fn add_equipment(edit parent: Writer, tag: Literal, stages: [StageEntry], kind: Kind) {
  for stage in stages {
    if stage.kind != kind { continue }
    parent.element(tag, [], xml => {
      xml.leaf("Model", stage.model)
      xml.leaf("SerialNumber", stage.serial)
    })
  }
}

fn add_sensitivity(edit parent: Writer, value: Str, frequency: Measure, unit: Str) {
  parent.element("InstrumentSensitivity", [], xml => {
    xml.leaf("Value", value)
    xml.leaf("Frequency", "{frequency}")
    xml.element("InputUnits", [], units => units.leaf("Name", unit))
    xml.element("OutputUnits", [], units => units.leaf("Name", "count"))
  })
}
