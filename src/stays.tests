import ./helpers { is_in_counting_stay, spells_of }

// Says what each stay in the picture is.
fn stays_in(picture: Str, lasting: Lasting) -> List<Text> {
  spells = spells_of(picture)
  var found = List<Text>()
  for at, spell in spells {
    if counts(spells, at, lasting) { found.push("counts") }
    if is_brush(spells, at, lasting) { found.push("brush") }
    if spell.exposure is :inside
        and not counts(spells, at, lasting)
        and not is_brush(spells, at, lasting) {
      found.push("in doubt")
    }
  }

  found
}

expect stays_in(".###.##.####.", 3) == ["counts", "brush", "counts"]
expect stays_in(".##.##.", 3) == ["brush", "brush"]
expect stays_in("#.#.#", 1440) == ["counts", "brush", "counts"]
expect stays_in(".#.?#?.", 1) == ["counts", "counts"]

// Unknown minutes may lengthen a stay, join it to another, or carry it to an end of the forecast.
expect stays_in(each(".##?.", ".?##.", ".?#?."), 3) == ["in doubt"]
expect stays_in(each(".##?.", ".?##.", ".?#?."), 4) == ["brush"]
expect stays_in(".#?#.", 3) == ["in doubt", "in doubt"]
expect stays_in(".#?###.", 3) == ["in doubt", "counts"]
expect stays_in(each("?#.", ".#?"), 1440) == ["in doubt"]
expect stays_in("???.#.???", 3) == ["brush"]
expect stays_in(".?.", 3) == []

// Returns every picture that this one could be, if each `open` mark were one of `choices`.
fn fillings(picture: Str, open: u8, choices: [Str]) -> List<Text> {
  at = picture.find(open) else return [picture]
  choices.flat_map(mark => fillings("{picture[..at]}{mark}{picture[at + 1..]}", open, choices))
}

test "a stay counts if it would however the unknown minutes went, and is a brush if it never would" {
  for picture in fillings("_".repeat(each(1..=7)), '_', [".", "?", "#"]) {
    spells = spells_of(picture)
    outcomes = fillings(picture, '?', [".", "#"]).map(known => known.bytes.map(mark => mark == '#'))
    for at, spell in spells {
      minute = (spell.first - Moment.epoch()) / 1m
      for lasting in 1..=7 {
        would_count = outcomes.map(inside => is_in_counting_stay(inside, minute, lasting))
        is_stay = picture[minute] == '#'
        expect (picture, counts(spells, at, lasting), is_brush(spells, at, lasting))
          == (
            picture,
            is_stay and not would_count.has(false),
            is_stay and not would_count.has(true),
          )
      }
    }
  }
}
