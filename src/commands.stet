// What players can type.
import vectors { vec2 }
import ./aims { Aim, Direction }
import ./plates { Number }
import ./sea { Vector }

pub const max_name_size = 16

pub type Command = move(Move) | map | look(Number) | who | seasons | help | quit

// A command that changes the bay.
pub type Move =
  | start(Vector)
  | nudge(Number, Aim, Strength)
  | cut(Number, Number)
  | melt(Number)
  | melt_raft(Number)

// The speed is a lone plate's, in meters a second.
pub table Strength | speed: F64 {
  soft             | 0.4
  firm             | 0.8
  hard             | 1.6
}

table Verb | usage: Str                         | purpose: Str {
  start    | "start X Y"                        | "make a plate X m east (2-34), Y m south (2-20)"
  nudge    | "nudge PLATE AIM [soft|firm|hard]" | "push it; AIM is n, ne, e... or: to 4, to 4 5"
  cut      | "cut PLATE PLATE"                  | "break a bond, to make a raft less stiff"
  melt     | "melt [raft] PLATE"                | "turn a plate, or its whole raft, into slush"
  map      | "map"                              | "show the bay (so does an empty line)"
  look     | "look PLATE"                       | "show a plate and its raft's bonds"
  who      | "who"                              | "show the players, their points and plates"
  seasons  | "seasons"                          | "show the last ten seasons that were won"
  help     | "help"                             | "show this"
  quit     | "quit"                             | "leave the bay"
}

// Everyone sees a name, so it can't hold anything that could pass for other output.
pub fn parse_name(line: Str) -> Text? {
  name = line.trim().lower_ascii()
  is_plain = name.bytes.all(byte => byte is 'a'..='z' | '0'..='9')
  if is_plain and 1 <= name.size <= max_name_size { name } else { none }
}

pub fn parse(line: Str) -> Command? {
  lowered = line.lower_ascii()
  words = lowered.words().list()
  match words {
    ["nudge", plate, ..] => :move(try parse_nudge(try parse_number(plate), words[2..]))
    ["start", x, y] => :move(:start(vec2(F64(try x.to_int()), F64(try y.to_int()))))
    ["cut", one, other] => :move(:cut(try parse_number(one), try parse_number(other)))
    ["melt", plate] => :move(:melt(try parse_number(plate)))
    ["melt", "raft", plate] => :move(:melt_raft(try parse_number(plate)))
    [] | ["map"] => :map
    ["look", plate] => :look(try parse_number(plate))
    ["who"] => :who
    ["seasons"] => :seasons
    ["help"] => :help
    ["quit"] => :quit
    else => none
  }
}

fn parse_nudge(number: Number, words: [Str]) -> Move? {
  match Strength.from_name(try words.last()) {
    some(strength) => :nudge(number, try parse_aim(words[..words.size - 1]), strength)
    none => :nudge(number, try parse_aim(words), :soft)
  }
}

fn parse_aim(words: [Str]) -> Aim? {
  match words {
    [direction] => :compass(try Direction.from_name(direction))
    ["to", only] => :between(try parse_number(only), try parse_number(only))
    ["to", one, other] => :between(try parse_number(one), try parse_number(other))
    else => none
  }
}

fn parse_number(word: Str) -> Number? { Number.of(try word.parse_digits(10)) }

// What to tell a player whose line didn't parse.
pub fn hint(line: Str) -> Text {
  verb = Verb.from_name((line.words().first() else "").lower_ascii())
    else return "That isn't a command. Try: help"
  "Try: {verb.usage}"
}

const guide = """
  Build rafts for seals. Each seal that rests for two minutes is worth 10 to 150
  points, by its size. Its raft's owners share them, in proportion to their
  plates in it. For a first raft, try:
    start 14 11
    start 19 11
    nudge 1 to 2

  A lone plate glides 5 m (soft), 10 m (firm) or 20 m (hard), slowing as it goes.
  Gentle contacts freeze into bonds. Hard knocks chip edges into rims, and a
  rimmed plate floats far more. What counts is the speed at which plates meet,
  so knock from close by. Even a hard nudge from far off can end in a freeze.

  Bonds harden with age, and the swell cracks a raft that has grown too stiff,
  so cut the bonds that it can spare.

  Each season ends in a thaw, when every plate melts and every seal leaves.
  Whoever has the most points wins, even if they're away, and the next season
  starts with every score at 0. The map and who show how long is left.

  On the map: \{jagged} [worn] (round) plates, A1 is plate 1 in raft A,
  + bond, !! strained bond, @ seal, > current, ~~~~ swell. "8/12 m2, 100/140 kg"
  is how much of a raft's room and flotation its seals take up.
  """

pub fn help() -> Text {
  verbs = Verb.all.map(verb => "{verb.usage.pad_end(32)} {verb.purpose}")
  "{guide}\n\n{verbs.join("\n")}"
}
