// Plays whole terms by simple plans, to check that finding the stream is what wins.
import ./founding { found }
import ./game { Game, allowance, goal_percent }
import ./grid { Spot, all_spots }
import ./town { main_street_row }
import ./votes { Poll }
import ./weather { term_seasons }
import ./works { Job, price }

fn play<E>(number: u32, plan: fn(edit Game) fails E) -> Game {
  var game = Game(number)
  while not game.is_over() {
    plan(edit game)
    game.end_season()
  }

  game
}

// Digs holes upstream from the river, and opens whatever gravel they find. It never looks at the
// bed itself, only at what a player is told.
fn follow_the_gravel(edit game: Game) {
  loop {
    opened = all_spots.filter(spot => game.town.at(spot).use == :channel)
    if opened.any(spot => spot.column == 0) { return }
    frontier = all_spots.filter(spot => if opened.is_empty() {
      spot.is_by_river()
    } else {
      not opened.has(spot) and spot.neighbors().any(near => opened.has(near))
    })

    if frontier.first_where(spot => game.town.at(spot).known_soil() == :gravel) is some(spot) {
      game.order(:open, spot) catch :too_dear(_) { return }
    } else {
      untried = frontier.filter(spot => game.town.at(spot).known_soil() is none)
      spot = untried.min_by(each => each.column) else panic("the bed goes on to the hills")
      game.order(:hole, spot) catch :too_dear(_) { return }
    }
  }
}

fn patch_the_worst(edit game: Game, job: Job) {
  for spot in game.latest.victims() {
    game.order(job, spot) catch _ {}
  }
}

test "a chief who follows the gravel frees the stream, meets the goal and wins the vote" {
  set_time_limit(120s)
  game = play(each(1, 2, 3, 4), (edit state) => follow_the_gravel(edit state))
  expect game.stream_runs_free() and game.percent_prevented() >= goal_percent
  expect Poll(game).is_won()
}

test "patching the wettest cellars helps, but not enough" {
  set_time_limit(120s)
  job = each(Job.seal, :pump, :drain)
  game = play(each(1, 2), (edit state) => patch_the_worst(edit state, job))
  expect 20 <= game.percent_prevented() < goal_percent and not game.stream_runs_free()
}

test "razing the worst-hit lots meets the goal, but seldom wins the vote" {
  set_time_limit(120s)
  number = u32(each(0..10))
  game = play(number, (edit state) => {
    for spot in all_spots.filter(each => each.row == main_street_row) {
      state.order(:widen, spot) catch _ {}
    }

    patch_the_worst(edit state, :open)
  })

  // In towns 2 and 3, most of the buildings that it razes happen to be on the bed.
  expect game.percent_prevented() >= goal_percent
  expect Poll(game).is_won() == (number is 2 | 3)
}

test "a term's money can buy the whole bed" {
  for number in 0..2000 {
    town = found(u32(number))
    expect town.bed.sum(spot => price(:open, town.at(spot).use)) <= allowance * term_seasons
  }
}
