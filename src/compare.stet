// Compares what the two readers made of an archive, field by field.
import ./advisory { Advisory, Point, Quarter, Strength }
import ./code { Rejection }
import ./old_reader { Answer }

pub data Difference { place: Text, field: Text, stet: Text, python: Text }

pub fn differences(stet: Answer, python: Answer) -> List<Difference> {
  // The readers are never said to agree when they don't.
  claim if result.is_empty() { stet == python }

  var found = Findings {}
  var unmatched = Map.of(python.advisories, each => (each.title(), each))
  for ours in stet.advisories {
    match unmatched.swap_remove(ours.title()) {
      some(theirs) => found.compare_advisories(ours, theirs)
      none => found.compare(ours.title(), "advisory", "read", "absent")
    }
  }

  for title in unmatched.keys().sorted() { found.compare(title, "advisory", "absent", "read") }
  for each in only_in(stet.rejections, python.rejections) {
    found.compare("line {each.line}", "rejection", each.problem.name, "absent")
  }

  for each in only_in(python.rejections, stet.rejections) {
    found.compare("line {each.line}", "rejection", "absent", each.problem.name)
  }

  // Matching entries by name doesn't notice one that's repeated or out of order.
  is_aligned =
    lines_up(titles(stet), titles(python)) and lines_up(stet.rejections, python.rejections)
  if not is_aligned or (found.differences.is_empty() and stet != python) {
    found.compare("archive", "entries", "in order", "repeated or reordered")
  }

  found.differences
}

fn only_in(these: [Rejection], others: [Rejection]) -> List<Rejection> {
  known = Set.of(others)
  these.filter(each => not known.has(each))
}

fn titles(decoded: Answer) -> List<Text> { decoded.advisories.map(each => each.title()) }

// Returns whether the entries that both lists have come equally often, and in the same order.
fn lines_up<T: Key + Copy>(these: [T], others: [T]) -> Bool {
  shared = Set.of(these).intersection(Set.of(others))
  these.filter(each => shared.has(each)) == others.filter(each => shared.has(each))
}

type Findings { differences: List<Difference> = [] }

fn Findings.compare(edit self, place: Str, field: Str, stet: Str, python: Str) {
  if stet != python { @differences.push(Difference { place, field, stet, python }) }
}

fn Findings.compare_advisories(edit self, ours: Advisory, theirs: Advisory) {
  place = ours.title()
  @compare(place, "time", "{ours.issued}", "{theirs.issued}")
  @compare(place, "points", "{ours.points.size}", "{theirs.points.size}")
  for at, point in ours.points {
    if theirs.points.get(at) is some(other) {
      @compare_points("{place}, hour {point.hour}", point, other)
    }
  }
}

fn Findings.compare_points(edit self, place: Str, ours: Point, theirs: Point) {
  @compare(place, "hour", "{ours.hour}", "{theirs.hour}")
  @compare(place, "lat", ours.latitude_text(), theirs.latitude_text())
  @compare(place, "lon", ours.longitude_text(), theirs.longitude_text())
  for strength in Strength.all {
    for quarter in Quarter.all {
      field = "{strength.knots}{quarter.label}"
      @compare(
        place,
        field,
        ours.reach(strength, quarter).text(),
        theirs.reach(strength, quarter).text(),
      )
    }
  }
}
