<?xml version="1.0" encoding="UTF-8"?>
<FDSNStationXML xmlns="http://www.fdsn.org/xml/station/1" schemaVersion="1.2">
  <Source>stationlog</Source>
  <Created>2024-01-08T14:00:00Z</Created>
  <Network code="VO">
    <Station code="FLNK" startDate="2023-06-02T00:00:00Z">
      <Latitude>-8.3105</Latitude>
      <Longitude>115.4988</Longitude>
      <Elevation>1410</Elevation>
      <Site>
        <Name>FLNK</Name>
      </Site>
      <Channel code="EHZ" locationCode="00" startDate="2023-06-02T00:00:00Z">
        <Comment>
          <Value>missing link: nothing is plugged into D-2:1</Value>
        </Comment>
        <Latitude>-8.3105</Latitude>
        <Longitude>115.4988</Longitude>
        <Elevation>1410</Elevation>
        <Depth>0</Depth>
        <SampleRate>50</SampleRate>
        <DataLogger>
          <Model>DL24</Model>
          <SerialNumber>D-2</SerialNumber>
        </DataLogger>
      </Channel>
    </Station>
    <Station code="RIM" startDate="2023-03-14T09:30:00Z">
      <Latitude>-8.3421</Latitude>
      <Longitude>115.5072</Longitude>
      <Elevation>2890.1</Elevation>
      <Site>
        <Name>Rim &lt;east&gt; &amp; vault</Name>
      </Site>
      <Channel code="HHZ" locationCode="00" startDate="2023-03-14T09:30:00Z" endDate="2024-01-08T14:00:00Z">
        <Latitude>-8.3421</Latitude>
        <Longitude>115.5072</Longitude>
        <Elevation>2890.1</Elevation>
        <Depth>0</Depth>
        <Azimuth>0</Azimuth>
        <Dip>-90</Dip>
        <SampleRate>100</SampleRate>
        <Sensor>
          <Model>T120</Model>
          <SerialNumber>T-1</SerialNumber>
        </Sensor>
        <DataLogger>
          <Model>DL24</Model>
          <SerialNumber>D-1</SerialNumber>
        </DataLogger>
        <Response>
          <InstrumentSensitivity>
            <Value>480000000</Value>
            <Frequency>5</Frequency>
            <InputUnits>
              <Name>m/s</Name>
            </InputUnits>
            <OutputUnits>
              <Name>count</Name>
            </OutputUnits>
          </InstrumentSensitivity>
        </Response>
      </Channel>
      <Channel code="HHZ" locationCode="00" startDate="2024-01-08T14:00:00Z">
        <Latitude>-8.3421</Latitude>
        <Longitude>115.5072</Longitude>
        <Elevation>2890.1</Elevation>
        <Depth>0</Depth>
        <Azimuth>0</Azimuth>
        <Dip>-90</Dip>
        <SampleRate>100</SampleRate>
        <Sensor>
          <Model>T120</Model>
          <SerialNumber>T-2</SerialNumber>
        </Sensor>
        <DataLogger>
          <Model>DL24</Model>
          <SerialNumber>D-1</SerialNumber>
        </DataLogger>
        <Response>
          <InstrumentSensitivity>
            <Value>480000000</Value>
            <Frequency>5</Frequency>
            <InputUnits>
              <Name>m/s</Name>
            </InputUnits>
            <OutputUnits>
              <Name>count</Name>
            </OutputUnits>
          </InstrumentSensitivity>
        </Response>
      </Channel>
    </Station>
  </Network>
</FDSNStationXML>
