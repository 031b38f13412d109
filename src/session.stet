// Answers each line of input with lines of output.
import ./commands { View, parse }
import ./game { Game }
import ./grid { Spot }
import ./lot_reports { hole_reading, hole_report, lot_report, soil_finding }
import ./maps { town_map, water_maps }
import ./money { dollars }
import ./refusals { refusal_line }
import ./storm_reports { damage_report, lists_all_damage, rain_account }
import ./story
import ./vote_reports { canvass_report, lists_all_votes, voter_report }
import ./works { Job }

pub data Reply { lines: List<Text>, is_last: Bool = false }

fn work_done(game: Game, job: Job, spot: Spot) -> Text {
  // A new hole's soil and reading are printed as they are.
  claim if job == :hole and hole_reading(game, spot) is some(reading) {
    result == "{soil_finding(game.town.at(spot).soil)} {reading}"
  }

  lot = game.town.at(spot)
  match job {
    :hole => {
      reading = hole_reading(game, spot) else panic("the hole was just dug")
      "{soil_finding(lot.soil)} {reading}"
    }
    :seal => "You seal the cellar of {lot.name}."
    :pump => "You put a pump in {lot.name}."
    :drain => "You lay a narrow drain."
    :widen => "You widen the drain."
    :open if lot.soil == :gravel => "You dig through {lot.name}, and the old bed sees daylight."
    :open => "You dig through {lot.name} and find {lot.soil.name}. It's only a ditch."
  }
}

fn give_orders(edit game: Game, job: Job, spots: [Spot]) -> List<Text> {
  // The job is ordered once for each lot that's named, in turn, even after a refusal.
  claim Game.order.calls.size == spots.size
  claim before Game.order(_, ordered, lot) {
    ordered == job and spots.get(Game.order.calls.size) == lot
  }

  var lines = List<Text>()
  ran_free = game.stream_runs_free()
  for spot in spots {
    game.order(job, spot) catch refusal {
      lines.push(refusal_line(spot, refusal, game.money))
      continue
    }

    lines.push("{spot}: {work_done(game, job, spot)}")
  }

  if game.stream_runs_free() and not ran_free {
    lines.push("For the first time in a century, the stream runs from the hills to the river.")
  }

  lines
}

fn repay_each(edit game: Game, spots: [Spot]) -> List<Text> {
  // Each lot that's named is tried once, in turn, even after a refusal.
  claim Game.repay.calls.size == spots.size
  claim before Game.repay(_, lot) { spots.get(Game.repay.calls.size) == lot }

  var lines = List<Text>()
  for spot in spots {
    amount = game.repay(spot) catch refusal {
      lines.push(refusal_line(spot, refusal, game.money))
      continue
    }

    lines.push("{spot}: You repay {game.town.at(spot).name} {dollars(amount)}.")
  }

  lines
}

fn show(game: Game, view: View) -> List<Text> {
  latest = game.latest
  match view {
    :map => town_map(game)
    :water => water_maps(latest)
    :report => damage_report(latest, :every_lot) + rain_account(latest.account)
    :holes => hole_report(game)
    :voters => voter_report(game)
    :help => story.help()
  }
}

pub fn respond(edit game: Game, line: Str) -> Reply {
  require not game.is_over()
  claim result.is_last or not game.is_over()

  // Nothing can be asked for once the term is over, so its last reply leaves nothing out.
  claim if game.is_over() { lists_all_damage(result.lines, game.latest) }
  claim if game.is_over() { lists_all_votes(result.lines, game) }

  // Only an order, `repay` or `next` changes anything, so looking, canvassing and mistyping are
  // free.
  claim (parse(line) returns :order(_, _) | :repay(_) | :next) or identical(game, old game)

  // No line but `next` touches the water, however many orders it holds.
  claim (parse(line) returns :next) or game.water == old game.water

  // An order is passed on as it was read, and a line brings at most one storm.
  claim before give_orders(_, job, spots) {
    parse(line) returns :order(read_job, read_spots) and read_job == job and read_spots == spots
  }

  claim if parse(line) returns :order(_, _) { give_orders.calls.size == 1 }
  claim before repay_each(_, spots) {
    parse(line) returns :repay(read_spots) and read_spots == spots
  }

  claim if parse(line) returns :repay(_) { repay_each.calls.size == 1 }
  claim game.season == old game.season + if parse(line) returns :next { 1 } else { 0 }

  command = parse(line) catch mistake {
    return Reply { lines: ["{mistake.message}", story.status(game)] }
  }

  lines: List<Text> = match command {
    :order(job, spots) => give_orders(edit game, job, spots)
    :repay(spots) => repay_each(edit game, spots)
    :look(spots) => spots.flat_map(spot => lot_report(game, spot))
    :canvass(spots) => spots.flat_map(spot => canvass_report(game, spot))
    :show(view) => show(game, view)
    :nothing => []
    :quit => return Reply { lines: ["You hand in your boots."], is_last: true }
    :next => {
      game.end_season()
      if game.is_over() {
        return Reply { lines: story.last_storm_news(game) + story.verdict(game), is_last: true }
      }

      story.storm_news(game) + story.season_opening(game)
    }
  }

  Reply { lines: lines + [story.status(game)] }
}
