import ./helpers { spells_of }

// Says what each stay in the picture is.
fn stays_in(picture: Str, lasting: Lasting) -> List<Text> {
  spells = spells_of(picture)
  var found = List<Text>()
  for at, spell in spells {
    if counts(spells, at, lasting) { found.push("counts") }
    if is_brush(spells, at, lasting) { found.push("brush") }
    if spell.exposure is :inside
        and not counts(spells, at, lasting)
        and not is_brush(spells, at, lasting) {
      found.push("in doubt")
    }
  }

  found
}

expect stays_in(".###.##.####.", 3) == ["counts", "brush", "counts"]
expect stays_in(".##.##.", 3) == ["brush", "brush"]
expect stays_in("#.#.#", 1440) == ["counts", "brush", "counts"]
expect stays_in(".#.?#?.", 1) == ["counts", "counts"]

// Unknown minutes may lengthen a stay, join it to another, or carry it to an end of the forecast.
expect stays_in(each(".##?.", ".?##.", ".?#?."), 3) == ["in doubt"]
expect stays_in(each(".##?.", ".?##.", ".?#?."), 4) == ["brush"]
expect stays_in(".#?#.", 3) == ["in doubt", "in doubt"]
expect stays_in(".#?###.", 3) == ["in doubt", "counts"]
expect stays_in(each("?#.", ".#?"), 1440) == ["in doubt"]
expect stays_in("???.#.???", 3) == ["brush"]
expect stays_in(".?.", 3) == []
