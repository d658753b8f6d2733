<?xml version="1.0" encoding="UTF-8"?>
<FDSNStationXML xmlns="http://www.fdsn.org/xml/station/1" schemaVersion="1.2">
  <Source>stationlog</Source>
  <Created>2023-03-14T09:30:00Z</Created>
  <Network code="VO">
    <Station code="RIM" startDate="2023-03-14T09:30:00Z">
      <Latitude>-8.3421</Latitude>
      <Longitude>115.5072</Longitude>
      <Elevation>2890.1</Elevation>
      <Site>
        <Name>Rim &lt;east&gt; &amp; vault</Name>
      </Site>
      <Channel code="HHZ" locationCode="SURFACE1" startDate="2023-03-14T09:30:00Z">
        <Latitude>-8.3421</Latitude>
        <Longitude>115.5072</Longitude>
        <Elevation>2890.1</Elevation>
        <Depth>0</Depth>
        <Azimuth>0</Azimuth>
        <Dip>-90</Dip>
        <SampleRate>100</SampleRate>
        <Sensor>
          <Model>T120</Model>
          <SerialNumber>T-1</SerialNumber>
        </Sensor>
        <DataLogger>
          <Model>DL24</Model>
          <SerialNumber>D-1</SerialNumber>
        </DataLogger>
        <Response>
          <InstrumentSensitivity>
            <Value>480000000</Value>
            <Frequency>5</Frequency>
            <InputUnits>
              <Name>m/s</Name>
            </InputUnits>
            <OutputUnits>
              <Name>count</Name>
            </OutputUnits>
          </InstrumentSensitivity>
        </Response>
      </Channel>
    </Station>
  </Network>
</FDSNStationXML>
