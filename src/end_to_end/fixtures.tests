// The towns, archives and warnings that several of the end-to-end tests use.

pub const heading = "name,latitude,longitude\n"
pub const coast = "{heading}Nuku'alofa,-21.14,-175.20\nPort Vila,-17.73,168.32\n"
pub const on_the_line = "{heading}Line,0,180\n"
pub const labasa = "{heading}Labasa,-16.43,179.38\n"
pub const moala_and_apia = "{heading}Moala,-18.6,179.4\nApia,-13.83,-171.76\n"

pub const four_towns =
  "{heading}Direct,0.1,162.5\nEdge,0.994,162.4\nFringe,-0.9942,163.0017\nFar,5,162.5\n"

pub const on_the_edge = "{heading}Edge,0.997,161.2\n"

pub const season: Str = embed "../../sample/season.txt"

pub const season_flag =
  "cyclone: storm 202607 advisory 003, hour 24, SE: flagged: 64 kt reaches farther than 50 kt\n"

pub const short = """
  CYCLONE 202607 001 2027010418
  90000 13165 21792 31120 32150 33/// 34080 51040 52050 53030 54000
  90012 15172 21789 31140 =

  """

pub const gales = "31060 32060 33060 34060 51000 52000 53000 54000 61000 62000 63000 64000"

// These storms head south along Labasa's meridian. Each name says how many advisories there are,
// and at what latitude the first one starts.
pub const one_from_15_south =
  "CYCLONE 202607 001 2027010400 90000 13150 21794 {gales} 90024 13190 21794 =\n"

pub const one_from_14_south =
  "CYCLONE 202607 001 2027010400 90000 13140 21794 {gales} 90024 13180 21794 ="

pub const two_from_14_south = """
  {one_from_14_south}
  CYCLONE 202607 002 2027010406 90000 13148 21794 90024 13188 21794 =
  """

pub const wrong_year = """
  CYCLONE 202607 001 2027010400 90000 13140 21794 {gales} 90024 13180 21794 =
  CYCLONE 202607 002 2027010406 90000 13148 21794 90024 13188 21794 =
  CYCLONE 202607 003 2026010412 90000 13157 21794 90024 13197 21794 =
  CYCLONE 202607 004 2027010418 90000 13165 21794 90024 13205 21794 =
  CYCLONE 202607 005 2027010500 90000 13173 21794 90024 13213 21794 =
  """

pub const wrong_year_warning = "cyclone: storm 202607 advisory 003: misdated: 2026-01-04 12:00 is before advisory 002's 2027-01-04 06:00\n"

pub const along_the_equator = """
  CYCLONE 202607 001 2027010400
  90000 11000 21600 {gales}
  90012 11000 21624
  90024 11000 21648 =

  """

pub const back_and_forth = """
  CYCLONE 202607 001 2027010400
  90000 11000 21600 {gales}
  90012 11000 21624
  90024 11000 21600
  90036 11010 21612 =
  CYCLONE 202607 002 2027010406
  90000 11000 21600
  90012 11000 21624
  90024 11000 21600 =

  """

// In 002, the town passes into the slashed quarter while it's inside.
pub const slashed_behind = """
  CYCLONE 202607 001 2027010400 90000 11000 21600 {gales} 90012 11000 21624 =
  CYCLONE 202607 002 2027010400 90000 11000 21600 34/// 90012 11000 21624 =

  """

// The stronger wind reaches too far at just one of three points.
pub fn flagged_at(hour: Int) -> Text {
  points = [0, 12, 24].map(at => {
    "90{at.zero_pad(3)} 13165 21792 34050 54{if at == hour { "051" } else { "050" }}"
  })

  "CYCLONE 202607 001 2027010400 {points.join(" ")} =\n"
}

pub fn missing(numbers: Str) -> Text { "cyclone: storm 202607 {numbers}: missing\n" }
