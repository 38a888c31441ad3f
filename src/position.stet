// Places and times, in billionths of a degree and of a second.
import time
import ./field { Billionths, billion, is_missing, value_in }
import ./layout { PositionFields }

const quarter_turn = 90 * billion
const half_turn = 180 * billion
const full_turn = 360 * billion

// Since 1970. The limits are the years 0 and 9999, between which a date can be printed.
pub type Time = i128 where -62_167_219_200_000_000_000 <= it < 253_402_300_800_000_000_000
pub type Latitude = i128 where -quarter_turn <= it <= quarter_turn
pub type Longitude = i128 where -half_turn <= it < half_turn

pub data Position { time: Time, latitude: Latitude, longitude: Longitude }

// What the position fields of a message hold.
data Shift { later: Billionths, north: Billionths, east: Billionths }

// Why a message's position fields give no position.
pub type Flaw = no_fix | impossible

// A position in exact numbers, for claims.
pub spec data Place { time: Int, latitude: Int, longitude: Int }

pub spec fn Position.place(self) -> Place {
  Place { time: @time, latitude: @latitude, longitude: @longitude }
}

pub spec fn start_of(epoch: Moment) -> Place {
  Place { time: epoch.micros() * 1000, latitude: 0, longitude: 0 }
}

pub spec fn has_fix(fields: PositionFields, message: [Bool]) -> Bool {
  not is_missing(fields.time, message)
    and not is_missing(fields.latitude, message)
    and not is_missing(fields.longitude, message)
    and every flag in fields.flags { not is_missing(flag, message) }
}

// A place plus what a message's own fields hold. The limits are those in NOTES.md, and are written
// out again so that they don't move with the code's.
pub spec fn plus_fields(from: Place, fields: PositionFields, message: [Bool]) -> Place? {
  when = from.time + value_in(fields.time, message)
  latitude = from.latitude + value_in(fields.latitude, message)
  east = value_in(fields.longitude, message)
  is_real = -719_528 * 86_400 * billion <= when < 2_932_897 * 86_400 * billion
    and -90 * billion <= latitude <= 90 * billion
    and -360 * billion <= east <= 360 * billion
  if not has_fix(fields, message) or not is_real { return none }
  longitude = (from.longitude + east + 180 * billion).floor_mod(360 * billion) - 180 * billion
  Place { time: when, latitude, longitude }
}

// Adds a message's position fields to the position that they count from.
pub fn locate(from: Position, fields: PositionFields, message: [Bool]) -> Position {
  claim if succeeds { plus_fields(from.place(), fields, message) == result.place() }
  claim if fails flaw {
    plus_fields(from.place(), fields, message) is none
      and (flaw is :impossible) == has_fix(fields, message)
  }

  if fields.flags.any(flag => flag.value(message) is none) { fail Flaw.no_fix }
  shift = Shift.read(fields, message) else fail Flaw.no_fix
  from.shifted(shift) else fail Flaw.impossible
}

// An anchor's fields count from here.
pub fn origin(epoch: Moment) -> Position {
  claim result.place() == start_of(epoch)

  Position { time: i128(epoch.micros()) * 1000, latitude: 0, longitude: 0 }
}

// Returns none if the collar marked any part as missing.
fn Shift.read(fields: PositionFields, message: [Bool]) -> Shift? {
  Shift {
    later: try fields.time.value(message),
    north: try fields.latitude.value(message),
    east: try fields.longitude.value(message),
  }
}

// Returns none for a place or a time that can't be real. Longitude wraps at the date line.
fn Position.shifted(self, shift: Shift) -> Position? {
  claim if result is some(moved) {
    moved.time == @time + shift.later
      and moved.latitude == @latitude + shift.north
      and (@longitude + shift.east - moved.longitude) % full_turn == 0
  }

  if not (-full_turn <= shift.east <= full_turn) { return none }
  Position {
    time: try Time.of(@time + shift.later),
    latitude: try Latitude.of(@latitude + shift.north),
    longitude: (@longitude + shift.east + half_turn).floor_mod(full_turn) - half_turn,
  }
}

// The millisecond that a time is printed as.
pub fn shown_ms(when: Time) -> Int { Int(when.floor_div(1_000_000)) }

pub fn time_text(when: Time) -> Text { moment_text(Moment.from_ms(shown_ms(when))) }

pub fn moment_text(moment: Moment) -> Text { time.format(moment).replace(".000Z", "Z") }

type Degrees = Decimal(9)

pub fn degrees_text(angle: Billionths) -> Text {
  Degrees.units(Int(angle)).text().without_trailing_zeros()
}

fn shifted_by_degrees(north: Int, east: Int) -> Position? {
  origin(Moment.epoch()).shifted(Shift { later: 0, north: north * billion, east: east * billion })
}

test "longitude wraps, and latitude doesn't" {
  (east, expected) = each((179, 179), (180, -180), (-180, -180), (-181, 179), (360, 0))
  expect shifted_by_degrees(90, east)?.longitude == expected * billion
  expect shifted_by_degrees(each(91, -91), 0) is none
  expect shifted_by_degrees(0, 361) is none
}

expect degrees_text(-1_500_000) == "-0.0015" and degrees_text(120 * billion) == "120"
expect time_text(0) == "1970-01-01T00:00:00Z" and time_text(-1) == "1969-12-31T23:59:59.999Z"
expect time_text(253_402_300_799_999_999_999) == "9999-12-31T23:59:59.999Z"
