// What players can type.
import vectors { vec2 }
import ./plates { Number }
import ./sea { Vector }

pub const max_name_size = 16

pub type Command = move(Move) | help | quit

// A command that changes the bay.
pub type Move = start(Vector) | melt(Number)

table Verb | usage: Str   | purpose: Str {
  start    | "start X Y"  | "gather slush into a plate, X m east (2-34) and Y m south (2-20)"
  melt     | "melt PLATE" | "turn a plate back into slush"
  help     | "help"       | "show this"
  quit     | "quit"       | "leave the bay"
}

// Everyone sees a name, so it can't hold anything that could pass for other output.
pub fn parse_name(line: Str) -> Text? {
  name = line.trim().lower_ascii()
  is_plain = name.bytes.all(byte => byte is 'a'..='z' | '0'..='9')
  if is_plain and 1 <= name.size <= max_name_size { name } else { none }
}

pub fn parse(line: Str) -> Command? {
  lowered = line.lower_ascii()
  match lowered.words().list() {
    ["start", x, y] => :move(:start(vec2(F64(try x.to_int()), F64(try y.to_int()))))
    ["melt", plate] => :move(:melt(try parse_number(plate)))
    ["help"] => :help
    ["quit"] => :quit
    else => none
  }
}

fn parse_number(word: Str) -> Number? { Number.of(try word.parse_digits(10)) }

// What to tell a player whose line didn't parse.
pub fn hint(line: Str) -> Text {
  verb = Verb.from_name((line.words().first() else "").lower_ascii())
    else return "That isn't a command. Try: help"
  "Try: {verb.usage}"
}

pub fn help() -> Text {
  Verb.all.map(verb => "{verb.usage}\n    {verb.purpose}").join("\n")
}
