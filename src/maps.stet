// Draws the town and its floods in plain text, at most 80 columns wide.
import ./flood { Flood }
import ./game { Game }
import ./grid { Spot, column_name, columns, rows }
import ./town { Lot, Pipe, Soil, main_street_row }

const lot_width = 7

fn centered(text: Str, width: Size, fill: u8 = ' ') -> Text {
  text.pad_start((width + text.size) / 2, fill).pad_end(width, fill)
}

fn row_of(row: Int, cell: fn(Spot) -> Text) -> Text {
  List.filled_by(columns, column => cell(Spot { column, row })).join("")
}

table pipe_mark(drain: Pipe?) -> Str {
  none          => ""
  some(:narrow) => "+"
  some(:wide)   => "#"
}

table soil_mark(soil: Soil?) -> Str {
  none          => ""
  some(:gravel) => "BED"
  some(:silt)   => "silt"
  some(:clay)   => "clay"
}

fn upper_line(lot: Lot, spot: Spot, was_damaged: Bool) -> Text {
  pipe = pipe_mark(lot.drain)
  match lot.use {
    :channel => centered(pipe, lot_width, '~')
    :street if spot.row == main_street_row => centered(pipe, lot_width, '=')
    :street => centered("|{pipe}|", lot_width)
    :yard => centered(". .", lot_width)
    :home | :shop => {
      word = if was_damaged { lot.use.name.upper_ascii() } else { "{lot.use.name}" }
      centered(if lot.is_sealed { "[{word}]" } else { word }, lot_width)
    }
  }
}

fn lower_line(lot: Lot, spot: Spot) -> Text {
  var marks = "{soil_mark(lot.known_soil())}"
  if lot.has_pump { marks += "^" }
  if lot.use is :home | :shop | :yard { marks += pipe_mark(lot.drain) }
  if marks == "" and lot.use == :street and spot.row != main_street_row { marks = "| |" }
  centered(marks, lot_width)
}

// A lot that nobody has dug is drawn the same whatever lies under it.
pub proof fn soil_is_not_drawn(lot: Lot, spot: Spot, was_damaged: Bool, other: Soil) {
  require not lot.has_hole and lot.use != :channel

  spec twin = Lot { ..lot, soil: other }
  claim upper_line(lot, spot, was_damaged) == upper_line(twin, spot, was_damaged)
  claim lower_line(lot, spot) == lower_line(twin, spot)
}

fn trimmed(lines: [Text]) -> List<Text> { lines.map(line => "{line.trim_end()}") }

pub fn town_map(game: Game) -> List<Text> {
  var lines: List<Text> = [
    "   " + row_of(0, spot => centered("{column_name(spot.column)}", lot_width)),
  ]
  river = "  the river   "
  for row in 0..rows {
    upper = row_of(row, spot => {
      upper_line(game.town.at(spot), spot, game.latest.damage_at(spot) > 0)
    })

    lower = row_of(row, spot => lower_line(game.town.at(spot), spot))
    lines.push(" {row + 1} {upper} ~{Char(river[2 * row])}~")
    lines.push("   {lower} ~{Char(river[2 * row + 1])}~")
  }

  lines.push("   CAPITALS flooded last storm   [sealed]   ^ pump   + narrow drain   # wide")
  lines.push("   === Main Street   . . open ground   ~~~ channel   BED silt clay: soil found")
  trimmed(lines)
}

fn cellar_cell(flood: Flood, spot: Spot) -> Text {
  lot = flood.town.at(spot)
  match lot.use {
    :home | :shop if flood.damage_at(spot) == 0 => "."
    :home | :shop => "{flood.depth_at(spot)}"
    :channel => "~"
    :street => if spot.row == main_street_row { "====" } else { "|" }
    :yard => ""
  }
}

fn surface_cell(flood: Flood, spot: Spot) -> Text {
  if flood.town.at(spot).use == :channel { return "~" }
  depth = flood.surface_depth(spot)
  if depth < 3 { "." } else { "{depth}" }
}

// The high-water marks of a storm, below ground and above it.
pub fn water_maps(flood: Flood) -> List<Text> {
  left = row_of(0, spot => "{column_name(spot.column)}".pad_start(4))
  right = row_of(0, spot => "{column_name(spot.column)}".pad_start(3))
  var lines: List<Text> = [
    "     Water in cellars (cm)".pad_end(50) + "Water on the surface (cm)",
    "  {left}      {right}",
  ]

  for row in 0..rows {
    cellars = row_of(row, spot => cellar_cell(flood, spot).pad_start(4))
    surface = row_of(row, spot => surface_cell(flood, spot).pad_start(3))
    lines.push(" {row + 1}{cellars}     {row + 1}{surface}")
  }

  trimmed(lines)
}

// Shows where the stream really ran.
pub fn bed_map(game: Game) -> List<Text> {
  proved require game.is_over()

  var lines: List<Text> = ["  " + row_of(0, spot => "{column_name(spot.column)}".pad_start(4))]
  for row in 0..rows {
    cells = row_of(row, spot => {
      lot = game.town.at(spot)
      if lot.soil != :gravel {
        return if row == main_street_row { "====" } else { "   ." }
      }

      if lot.use == :channel { " ~~~" } else { " ***" }
    })

    lines.push(" {row + 1}{cells}")
  }

  lines + ["   The old bed: ~~~ reopened   *** still buried"]
}
