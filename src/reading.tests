// Reads a map as a player would, for tests.

const not_in_labels = ascii_set_where(byte => byte is not 'A'..='Z' | '0'..='9' | '@')

// Every run of capitals, digits and seals inside the picture's frame, sorted.
pub fn labels(map: Str) -> List<Text> {
  var found = List<Text>()
  for line in map.lines() {
    row = line.split('|').get(1) else continue
    for run in row.split_in(not_in_labels) {
      if not run.is_empty() { found.push(run) }
    }
  }

  found.sorted()
}
