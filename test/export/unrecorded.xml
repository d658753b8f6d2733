<?xml version="1.0" encoding="UTF-8"?>
<FDSNStationXML xmlns="http://www.fdsn.org/xml/station/1" schemaVersion="1.2">
  <Source>stationlog</Source>
  <Created>1970-01-01T00:00:00Z</Created>
  <Network code="VO">
  </Network>
</FDSNStationXML>
