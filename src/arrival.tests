import ./exposure { Exposure }
import ./helpers { hour, minute, spells_of }

fn of_hours(exposures: [Exposure]) -> Prediction {
  of(List.filled_by(exposures.size, at => Spell {
    exposure: exposures[at],
    first: hour(at),
    last: hour(at) + 59m,
  }))
}

expect of_hours([:outside]) == :clear
expect of_hours([:inside, :outside, :inside]) == :already
expect of_hours([:outside, :inside, :unknown, :inside]) == :at(hour(1))
expect of_hours([:outside, :unknown, :outside, :inside]) == :unknown(hour(1), hour(3))
expect of_hours([:unknown, :inside, :outside, :inside]) == :unknown(hour(0), hour(1))
expect of_hours([:unknown, :outside]) == :unknown(hour(0), none)

fn lasting_three(picture: Str) -> Prediction { of(stays.weighed(spells_of(picture), 3)) }

expect lasting_three(".##.#?") == :unknown(minute(4), none)
expect lasting_three(".##.##.") == :clear
expect lasting_three(".##.###.") == :at(minute(4))
expect lasting_three(".##.#") == :at(minute(4))
expect lasting_three(".###?") == :at(minute(1))
expect lasting_three("#?.") == :already
expect lasting_three(".#?###.") == :unknown(minute(1), minute(3))
expect lasting_three("?#.##.") == :unknown(minute(0), none)
expect lasting_three(".#?.###.") == :unknown(minute(2), minute(4))
