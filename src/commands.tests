expect parse_name(" Ann2 ") == "ann2"
expect parse_name(each("", "a b", "ann:", "a\rb", "é", "abcdefghijklmnopq")) is none

expect parse("  START 4   7 ") == :move(:start(vec2(4.0, 7.0)))
expect parse("melt 99") == :move(:melt(99))
expect parse(each("melt 0", "melt 100", "melt -1", "melt", "start 4", "start nan 4")) is none
expect parse(" MELT  Raft 99") == :move(:melt_raft(99))
expect parse(each("melt raft 100", "melt raft -1", "melt 1 raft", "melt rafts 1")) is none

expect parse("nudge 3 ne") == :move(:nudge(3, :compass(:ne), :soft))
expect parse("nudge 3 to 4 hard") == :move(:nudge(3, :between(4, 4), :hard))
expect parse("nudge 3 to 4 5") == :move(:nudge(3, :between(4, 5), :soft))
expect parse(each("nudge 3", "nudge 3 hard", "nudge 3 to", "nudge 3 up", "nudge 3 n n")) is none

expect hint("melt everything") == "Try: melt [raft] PLATE"
expect help().contains("\nmelt [raft] PLATE ")
expect parse("Seasons") == :seasons and parse("seasons 3") is none
expect hint("dance") == "That isn't a command. Try: help"

test "any line is a command or gets a hint" (line: Text) {
  expect parse(line) is not none or hint(line).contains("Try: ")
}
