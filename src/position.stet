// Places and times, in billionths of a degree and of a second.
import time
import ./field { Billionths, billion }
import ./layout { PositionFields }

const quarter_turn = 90 * billion
const half_turn = 180 * billion
const full_turn = 360 * billion

// Since 1970. The limits are the years 0 and 9999, between which a date can be printed.
pub type Time = i128 where -62_167_219_200_000_000_000 <= it < 253_402_300_800_000_000_000
pub type Latitude = i128 where -quarter_turn <= it <= quarter_turn
pub type Longitude = i128 where -half_turn <= it < half_turn

pub data Position { time: Time, latitude: Latitude, longitude: Longitude }

// What the position fields of a message hold.
pub data Shift { later: Billionths, north: Billionths, east: Billionths }

// An anchor's fields count from here.
pub fn origin(epoch: Moment) -> Position {
  Position { time: i128(epoch.micros()) * 1000, latitude: 0, longitude: 0 }
}

// Returns none if the collar marked any part as missing.
pub fn Shift.read(fields: PositionFields, message: [Bool]) -> Shift? {
  Shift {
    later: try fields.time.value(message),
    north: try fields.latitude.value(message),
    east: try fields.longitude.value(message),
  }
}

// Returns none for a place or a time that can't be real. Longitude wraps at the date line.
pub fn Position.shifted(self, shift: Shift) -> Position? {
  claim if result is some(moved) {
    moved.time == @time + shift.later
      and moved.latitude == @latitude + shift.north
      and (@longitude + shift.east - moved.longitude) % full_turn == 0
  }

  if not (-full_turn <= shift.east <= full_turn) { return none }
  Position {
    time: try Time.of(@time + shift.later),
    latitude: try Latitude.of(@latitude + shift.north),
    longitude: (@longitude + shift.east + half_turn).floor_mod(full_turn) - half_turn,
  }
}

pub fn time_text(when: Time) -> Text { moment_text(Moment.from_ms(Int(when.floor_div(1_000_000)))) }

pub fn moment_text(moment: Moment) -> Text { time.format(moment).replace(".000Z", "Z") }

type Degrees = Decimal(9)

pub fn degrees_text(angle: Billionths) -> Text {
  Degrees.units(Int(angle)).text().without_trailing_zeros()
}

fn shifted_by_degrees(north: Int, east: Int) -> Position? {
  origin(Moment.epoch()).shifted(Shift { later: 0, north: north * billion, east: east * billion })
}

test "longitude wraps, and latitude doesn't" {
  (east, expected) = each((179, 179), (180, -180), (-180, -180), (-181, 179), (360, 0))
  expect shifted_by_degrees(90, east)?.longitude == expected * billion
  expect shifted_by_degrees(each(91, -91), 0) is none
  expect shifted_by_degrees(0, 361) is none
}

expect degrees_text(-1_500_000) == "-0.0015" and degrees_text(120 * billion) == "120"
expect time_text(0) == "1970-01-01T00:00:00Z" and time_text(-1) == "1969-12-31T23:59:59.999Z"
expect time_text(253_402_300_799_999_999_999) == "9999-12-31T23:59:59.999Z"
