<?xml version="1.0" encoding="UTF-8"?>
<FDSNStationXML xmlns="http://www.fdsn.org/xml/station/1" schemaVersion="1.2">
  <Source>stationlog</Source>
  <Created>2024-01-08T00:00:00Z</Created>
  <Network code="VO">
    <Station code="EQTR" startDate="2023-03-14T09:30:00Z">
      <Latitude>1e-5</Latitude>
      <Longitude>0</Longitude>
      <Elevation>2890.1</Elevation>
      <Site>
        <Name>Pu'u "east" #2</Name>
      </Site>
      <Channel code="LHE" locationCode="" startDate="2023-03-14T09:30:00Z" endDate="2024-01-08T00:00:00Z">
        <Latitude>1e-5</Latitude>
        <Longitude>0</Longitude>
        <Elevation>2890.1</Elevation>
        <Depth>0</Depth>
        <Azimuth>90</Azimuth>
        <Dip>0</Dip>
        <SampleRate>0.1</SampleRate>
        <Sensor>
          <Model>T120</Model>
          <SerialNumber>T-1</SerialNumber>
        </Sensor>
        <DataLogger>
          <Model>DL24</Model>
          <SerialNumber>D-1</SerialNumber>
        </DataLogger>
        <Response>
          <InstrumentSensitivity>
            <Value>480000000</Value>
            <Frequency>5</Frequency>
            <InputUnits>
              <Name>m/s</Name>
            </InputUnits>
            <OutputUnits>
              <Name>count</Name>
            </OutputUnits>
          </InstrumentSensitivity>
        </Response>
      </Channel>
      <Channel code="LHE" locationCode="" startDate="2024-01-08T00:00:00Z">
        <Latitude>1e-5</Latitude>
        <Longitude>0</Longitude>
        <Elevation>2890.09998</Elevation>
        <Depth>2e-5</Depth>
        <Azimuth>0</Azimuth>
        <Dip>0</Dip>
        <SampleRate>0.1</SampleRate>
        <Sensor>
          <Model>T120</Model>
          <SerialNumber>T-1</SerialNumber>
        </Sensor>
        <DataLogger>
          <Model>DL24</Model>
          <SerialNumber>D-1</SerialNumber>
        </DataLogger>
        <Response>
          <InstrumentSensitivity>
            <Value>-478600000</Value>
            <Frequency>5</Frequency>
            <InputUnits>
              <Name>m/s</Name>
            </InputUnits>
            <OutputUnits>
              <Name>count</Name>
            </OutputUnits>
          </InstrumentSensitivity>
        </Response>
      </Channel>
    </Station>
  </Network>
</FDSNStationXML>
