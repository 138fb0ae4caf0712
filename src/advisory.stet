// What an advisory says. Both readers, the new one and the one in Python, give these types.
import time

pub table Strength | knots: Int | digit: u8 {
  gale             | 34         | '3'
  storm            | 50         | '5'
  hurricane        | 64         | '6'
}

pub table Quarter | label: Str | digit: u8 {
  northeast       | "NE"       | '1'
  southeast       | "SE"       | '2'
  southwest       | "SW"       | '3'
  northwest       | "NW"       | '4'
}

// These ranges come from FORMAT.md.
pub type Storm = Int where 0 <= it <= 999_999
pub type Number = Int where 1 <= it <= 999
pub type Hour = Int where 0 <= it <= 999
pub type Latitude = Int where -900 <= it <= 900     // Tenths of a degree north.
pub type Longitude = Int where -1800 <= it <= 1800  // Tenths of a degree east.
pub type Miles = Int where 0 <= it <= 999           // Nautical miles.

// This isn't an optional, so that an `else 0` can't turn an unknown distance into a calm one.
pub type Distance = miles(Miles) | unknown

// How far one wind reaches in one quarter. It's given if the point has a group for it, even a
// slashed one. Otherwise its distance is unknown at first, and `archive.decode` restores it.
pub data Reach { distance: Distance, is_given: Bool }

pub fn Reach.text(self) -> Text {
  mark = if @is_given { "" } else { "*" }
  match @distance {
    :miles(miles) => "{mark}{miles}"
    :unknown => "{mark}?"
  }
}

// A reach for each strength and quarter, in the order that `slot` gives.
pub type Winds = [Reach; 12]

pub const all_omitted: Winds = [Reach { distance: :unknown, is_given: false }; 12]

pub fn slot(strength: Strength, quarter: Quarter) -> Int {
  // No two winds share a slot, so one's distance is never taken for another's.
  claim Strength.all[result / 4] == strength and Quarter.all[result % 4] == quarter

  Int(strength) * 4 + Int(quarter)
}

pub data Point { hour: Hour, latitude: Latitude, longitude: Longitude, winds: Winds }

pub fn Point.reach(self, strength: Strength, quarter: Quarter) -> Reach {
  @winds[slot(strength, quarter)]
}

pub fn Point.latitude_text(self) -> Text { degrees_text(@latitude, "N", "S") }
pub fn Point.longitude_text(self) -> Text { degrees_text(@longitude, "E", "W") }

fn degrees_text(tenths: Int, positive: Str, negative: Str) -> Text {
  "{tenths.abs() / 10}.{tenths.abs() % 10}{if tenths < 0 { negative } else { positive }}"
}

// A time in the years 0001 to 9998. Python has no year 0, and a forecast from 9999 could run off
// the end of the calendar.
pub type Issued = Moment where -62_135_596_800 <= it.seconds() < 253_370_764_800

pub data Advisory { storm: Storm, number: Number, issued: Issued, points: List<Point> }
  where points.size > 0

pub fn Advisory.time_of(self, point: Point) -> Moment { @issued + 1h * point.hour }
pub fn Advisory.end(self) -> Moment { @time_of(@points[@points.size - 1]) }

pub fn Advisory.title(self) -> Text { "storm {storm_text(@storm)} advisory {number_text(@number)}" }

// The tables and the warnings all write these the same way.
pub fn storm_text(storm: Storm) -> Text { storm.zero_pad(6) }
pub fn number_text(number: Number) -> Text { number.zero_pad(3) }

pub fn time_text(moment: Moment) -> Text {
  clock = time.time_of_day(moment)
  "{time.date(moment)} {clock.hour.zero_pad(2)}:{clock.minute.zero_pad(2)}"
}
