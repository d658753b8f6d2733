<?xml version="1.0" encoding="UTF-8"?>
<FDSNStationXML xmlns="http://www.fdsn.org/xml/station/1" schemaVersion="1.2">
  <Source>stationlog</Source>
  <Created>2024-09-17T00:00:00Z</Created>
  <Network code="VO">
    <Station code="FLNK" startDate="2023-06-02T00:00:00Z" endDate="2024-09-17T00:00:00Z">
      <Latitude>-8.3105</Latitude>
      <Longitude>115.4988</Longitude>
      <Elevation>1410</Elevation>
      <Site>
        <Name>FLNK</Name>
      </Site>
      <Channel code="BDF" locationCode="" startDate="2023-06-02T00:00:00Z" endDate="2023-07-19T00:00:00Z">
        <Comment>
          <Value>mismatched units: M-1:1 gives mV but D-1:4 takes V</Value>
        </Comment>
        <Latitude>-8.3105</Latitude>
        <Longitude>115.4988</Longitude>
        <Elevation>1411.5</Elevation>
        <Depth>-1.5</Depth>
        <SampleRate>50</SampleRate>
        <Sensor>
          <Model>MIC</Model>
          <SerialNumber>M-1</SerialNumber>
        </Sensor>
        <DataLogger>
          <Model>DL24</Model>
          <SerialNumber>D-1</SerialNumber>
        </DataLogger>
      </Channel>
      <Channel code="BDF" locationCode="" startDate="2023-07-19T00:00:00Z" endDate="2024-09-03T00:00:00Z">
        <Latitude>-8.3105</Latitude>
        <Longitude>115.4988</Longitude>
        <Elevation>1411.5</Elevation>
        <Depth>-1.5</Depth>
        <SampleRate>50</SampleRate>
        <Sensor>
          <Model>MIC</Model>
          <SerialNumber>M-1</SerialNumber>
        </Sensor>
        <DataLogger>
          <Model>DL24</Model>
          <SerialNumber>D-1</SerialNumber>
        </DataLogger>
        <Equipment>
          <Model>PRE-MV</Model>
          <SerialNumber>P-9</SerialNumber>
        </Equipment>
        <Equipment>
          <Model>PRE30</Model>
          <SerialNumber>P-3</SerialNumber>
        </Equipment>
        <Response>
          <InstrumentSensitivity>
            <Value>480000</Value>
            <Frequency>1</Frequency>
            <InputUnits>
              <Name>Pa</Name>
            </InputUnits>
            <OutputUnits>
              <Name>count</Name>
            </OutputUnits>
          </InstrumentSensitivity>
        </Response>
      </Channel>
      <Channel code="BDF" locationCode="" startDate="2024-09-03T00:00:00Z" endDate="2024-09-17T00:00:00Z">
        <Comment>
          <Value>missing link: nothing is plugged into P-3:1</Value>
        </Comment>
        <Latitude>-8.3105</Latitude>
        <Longitude>115.4988</Longitude>
        <Elevation>1410</Elevation>
        <Depth>0</Depth>
        <SampleRate>50</SampleRate>
        <DataLogger>
          <Model>DL24</Model>
          <SerialNumber>D-1</SerialNumber>
        </DataLogger>
        <Equipment>
          <Model>PRE30</Model>
          <SerialNumber>P-3</SerialNumber>
        </Equipment>
      </Channel>
    </Station>
  </Network>
</FDSNStationXML>
