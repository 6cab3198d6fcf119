// The text of `who`.
import ./ice { Ice }
import ./plates { Number }
import ./players { Players }
import ./seasons { Season }

// Lists those who are in the bay or have points or plates, best first.
pub fn describe(season: Season, present: Players, ice: Ice) -> Text {
  owners = ice.plates.map((_, plate) => plate.owner)
  listed = Set.of(present.names() + season.scorers() + owners)
  ranked = listed.keys().sorted().sorted_by(player => -season.score(player))
  lines = ranked.map(player => {
    points = season.score(player).with_noun("point", "points")
    away = if present.has(player) { "" } else { " (away)" }
    "{player}{away}: {points}, {describe_plates(ice.plates_of(player))}"
  })

  ([season.describe()] + lines).join("\n")
}

fn describe_plates(numbers: [Number]) -> Text {
  if numbers.is_empty() { "no plates" } else { "plates {plates.list_numbers(numbers)}" }
}
