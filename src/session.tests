// Checks what the session does with any line, and which pages make up its replies.
import ./player { game_after, say }
import ./storm_reports { side_effects }

test "looking, mistyping and being refused change nothing" {
  var game = Game(1)
  _ = say(
    edit game,
    each(
      "help",
      "map",
      "water",
      "report",
      "holes",
      "voters",
      "b2",
      "canvass A1 B1",
      "",
      "hole",
      "seal A1",
      "repay F3",
    ),
  )
  expect game == Game(1)
}

test "the score after a storm sets the damage so far against the idle town's" {
  var game = game_after(1, ["widen F4 G4"]), idle = Game(1), total = 0, idle_total = 0, news = ""
  for _ in 0..2 {
    news = say(edit game, "next")
    idle.end_season()
    total += game.latest.damage()
    idle_total += idle.latest.damage()
  }

  expect news.lines().has(
    "Damage so far: ${total.with_commas()}, against ${idle_total.with_commas()} with no work. "
      + "{100 * (idle_total - total) / idle_total}% prevented."
  )
}

test "each storm is the one forecast, and its news is of the town with the work done" (
  number: u32,
) {
  var game = Game(number)
  opening = say(edit game, "next")
  _ = say(edit game, "widen G5")
  news = say(edit game, "next")

  // The second season always has a cloudburst.
  latest = copy game.latest
  expect opening.lines().has("Forecast: a cloudburst, 34 to 50 mm.")
    and 34 <= latest.storm.millimeters <= 50
  expect news.contains("--- {latest.storm.millimeters} mm falls in a cloudburst ---")
  without = game.latest_without_work else panic("a drain was widened")
  for part in [
    water_maps(latest),
    damage_report(latest, 5),
    side_effects(latest, without),
    rain_account(latest.account),
    town_map(game),
  ] {
    expect news.contains(part.join("\n"))
  }
}

test "`map`, `water` and `report` each show their own page, and the report every lot" {
  var game = Game(1)
  latest = copy game.latest
  (line, page) = each(
    ("map", town_map(game)),
    ("water", water_maps(latest)),
    ("report", damage_report(latest, 70) + pipe_report(latest) + rain_account(latest.account)),
  )

  expect say(edit game, line) == page.join("\n")
  expect story.status(game) == "[Season 1 of 12, $60,000 to spend] Your orders?"
}

test "the help explains `repay` and `voters`, and warns of the neighbors' votes" {
  help = story.help().join(" ").words().list().join(" ")
  expect help.contains("repay Pays a standing home or shop its whole loss")
  expect help.contains("voters lists who's for you")
  expect help.contains(
    "Razing a building off the bed loses its vote, and its neighbors' votes too."
  )
}
