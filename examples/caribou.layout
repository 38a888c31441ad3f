epoch 2026-01-01T00:00:00Z   # an anchor's time counts from here

anchor fix
  field type     2 = 1
  field collar   6
  field number   8
  field minutes 21 scale 60
  field lat     25 signed scale 0.00001
  field lon     26 signed scale 0.00001
  checksum crc  16 poly 0x1021 init 0xffff
  animal collar
  identify number
  position minutes lat lon

offset step
  field type     2 = 2
  field collar   6
  field anchor   8
  field index    4
  field minutes 12 scale 60
  field north   12 signed scale 0.0001
  field east    12 signed scale 0.0001
  checksum crc  16 poly 0x1021 init 0xffff
  animal collar
  identify anchor index
  from fix number=anchor
  position minutes north east
