// Reads one line of the player's input.
import ./grid { Spot }
import ./works { Job }

pub type View = map | water | report | holes | voters | help

pub type Command =
  | order(Job, List<Spot>)
  | repay(List<Spot>)
  | look(List<Spot>)
  | canvass(List<Spot>)
  | show(View)
  | next
  | quit
  | nothing

pub table Mistake | message: Str {
  unknown         | "That isn't a command. `help` lists them."
  no_lot          | "Say which lot, as in `hole J4` or `look B2 B3`."
  bad_lot         | "Lots are named from A1 to J7. Nothing was done."
  extra_words     | "That command takes nothing after it."
}

fn parse_spots(words: [Str]) -> List<Spot> {
  if words.is_empty() { fail Mistake.no_lot }
  words.map(word => Spot.parse(word) else fail Mistake.bad_lot)
}

pub fn parse(line: Str) -> Command {
  lowered = line.lower_ascii().replace(",", " ")
  words = lowered.words().list()
  verb = words.first() else return :nothing
  if Job.from_name(if verb == "buy" { "open" } else { verb }) is some(job) {
    return :order(job, parse_spots(words[1..]))
  }

  if verb == "repay" { return :repay(parse_spots(words[1..])) }
  if verb == "look" { return :look(parse_spots(words[1..])) }
  if verb == "canvass" { return :canvass(parse_spots(words[1..])) }
  if Spot.parse(verb) is not none { return :look(parse_spots(words)) }
  command: Command = match verb {
    "next" => :next
    "quit" => :quit
    "?" => :show(:help)
    else => :show(View.from_name(verb) else fail Mistake.unknown)
  }

  if words.size > 1 { fail Mistake.extra_words }
  command
}

const b2 = Spot { column: 1, row: 1 }
const j7 = Spot { column: 9, row: 6 }

test parse {
  "hole B2"        => :order(:hole, [b2])
  "  SEAL b2, j7 " => :order(:seal, [b2, j7])
  "buy j7"         => :order(:open, [j7])
  "Repay b2, j7"   => :repay([b2, j7])
  "look b2"        => :look([b2])
  "b2 j7"          => :look([b2, j7])
  "Canvass b2, j7" => :canvass([b2, j7])
  "holes"          => :show(:holes)
  "voters"         => :show(:voters)
  "?"              => :show(:help)
  "next"           => :next
  "quit"           => :quit
  " "              => :nothing
}

test "a line with any mistake in it is refused whole" {
  expect parse("dig b2") fails :unknown
  expect parse("pump") fails :no_lot
  expect parse("open b2 k9") fails :bad_lot
  expect parse("repay") fails :no_lot
  expect parse("repay b2 k9") fails :bad_lot
  expect parse("canvass") fails :no_lot
  expect parse("canvass b2 k9") fails :bad_lot
  expect parse("voters all") fails :extra_words
  expect parse("next 3") fails :extra_words
}
