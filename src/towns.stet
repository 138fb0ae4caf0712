// Coastal towns, and where each lies from a storm's center.
import csv
import ./advisory { Quarter }
import ./track { Center }

pub type Name = Text where not it.is_blank(), "can't be blank"
pub type DegreesNorth = F64 where -90.0 <= it <= 90.0, "must be -90 to 90"
pub type DegreesEast = F64 where -180.0 <= it <= 180.0, "must be -180 to 180"
pub data Town { name: Name, latitude: DegreesNorth, longitude: DegreesEast }

Town is csv.Csv

pub fn decode(text: Str) -> List<Town> {
  csv.decode<Town>(text, ',', csv.RecordOptions { trim_cells: true })
}

const earth_radius = 3440.065  // In nautical miles, as every length here is.

// A town this close to the line between two quarters is in both, so rounding can't pick the calmer.
const line_width = 0.00001

// `miles` is the great-circle distance from the center. `east` and `north` place the town on the
// plane that touches the globe there, so their signs give the quarter of its compass bearing.
pub data Offset { miles: F64, east: F64, north: F64 }

pub fn Town.offset_from(self, center: Center) -> Offset {
  from = (F64(center.latitude) / F64(track.degree)).to_radians()
  to = @latitude.to_radians()
  apart = (@longitude - F64(center.longitude) / F64(track.degree)).to_radians()

  east = to.cos() * apart.sin()
  north = from.cos() * to.sin() - from.sin() * to.cos() * apart.cos()
  up = from.sin() * to.sin() + from.cos() * to.cos() * apart.cos()
  Offset {
    miles: earth_radius * (east * east + north * north).sqrt().atan2(up),
    east: earth_radius * east,
    north: earth_radius * north,
  }
}

pub fn Offset.is_in(self, quarter: Quarter) -> Bool {
  is_east = @east > line_width
  is_west = @east < -line_width
  is_north = @north > line_width
  is_south = @north < -line_width
  match quarter {
    :northeast => not is_south and not is_west
    :southeast => not is_north and not is_west
    :southwest => not is_north and not is_east
    :northwest => not is_south and not is_east
  }
}

// No town falls between the quarters.
claim every offset: Offset {
  offset.is_in(:northeast)
    or offset.is_in(:southeast)
    or offset.is_in(:southwest)
    or offset.is_in(:northwest)
}
