// Lays out an inventory as FDSN StationXML 1.2, whose schema sets the order of the elements.
import ./chain { Conversion, Stage }
import ./equipment { Kind }
import ./inventory { Code, ExportedChannel, ExportedPeriod, ExportedStation, Inventory, Position }
import ./measures { Measure }
import ./timeline { Setup }
import ./times { time_text }
import ./xml_writer { Attribute, Writer }

pub fn document(exported: Inventory, network: Code) -> Text {
  root: List<Attribute> = [("xmlns", "http://www.fdsn.org/xml/station/1"), ("schemaVersion", "1.2")]
  xml_writer.document("FDSNStationXML", root, xml => {
    xml.leaf("Source", "stationlog")
    xml.leaf("Created", time_text(exported.created))
    xml.element("Network", [("code", network)], inner => {
      for station in exported.stations { add_station(edit inner, station) }
    })
  })
}

fn add_station(edit parent: Writer, station: ExportedStation) {
  attributes: List<Attribute> = [
    ("code", station.code),
    ("startDate", time_text(station.start)),
    ("endDate", station.end.map(end => time_text(end))),
  ]

  parent.element("Station", attributes, xml => {
    add_position(edit xml, station.position)
    xml.element("Site", [], site => site.leaf("Name", station.name))
    for channel in station.channels {
      for period in channel.periods { add_channel(edit xml, channel, period) }
    }
  })
}

fn add_channel(edit parent: Writer, channel: ExportedChannel, period: ExportedPeriod) {
  Setup { rate, stages, direction, depth } = period.setup
  attributes: List<Attribute> = [
    ("code", channel.code),
    ("locationCode", channel.location),
    ("startDate", time_text(period.start)),
    ("endDate", period.end.map(end => time_text(end))),
  ]

  parent.element("Channel", attributes, xml => {
    if period.response is :faulty(fault) {
      xml.element("Comment", [], comment => comment.leaf("Value", "{fault}"))
    }

    add_position(edit xml, period.position)
    xml.leaf("Depth", "{depth}")
    if direction is some(found) {
      xml.leaf("Azimuth", "{found.azimuth}")
      xml.leaf("Dip", "{found.dip}")
    }

    xml.leaf("SampleRate", "{rate}")
    add_equipment(edit xml, "Sensor", stages, :sensor)
    add_equipment(edit xml, "DataLogger", stages, :recorder)
    add_equipment(edit xml, "Equipment", stages, :amplifier)
    if period.response is :converts(conversion) {
      xml.element(
        "Response",
        [],
        inner => add_sensitivity(edit inner, conversion, period.frequency),
      )
    }
  })
}

fn add_position(edit xml: Writer, position: Position) {
  xml.leaf("Latitude", "{position.latitude}")
  xml.leaf("Longitude", "{position.longitude}")
  xml.leaf("Elevation", "{position.elevation}")
}

// Adds an element for each stage of this kind.
fn add_equipment(edit parent: Writer, tag: Literal, stages: [Stage], kind: Kind) {
  for stage in stages {
    if stage.kind != kind { continue }
    parent.element(tag, [], xml => {
      xml.leaf("Model", stage.model)
      xml.leaf("SerialNumber", stage.link.serial)
    })
  }
}

fn add_sensitivity(edit parent: Writer, conversion: Conversion, frequency: Measure) {
  parent.element("InstrumentSensitivity", [], xml => {
    xml.leaf("Value", "{conversion.sensitivity}")
    xml.leaf("Frequency", "{frequency}")
    xml.element("InputUnits", [], units => units.leaf("Name", conversion.unit))
    xml.element("OutputUnits", [], units => units.leaf("Name", "count"))
  })
}
