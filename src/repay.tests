// Plays `repay`. The cases that have to set the money or the season by hand are in game.tests.
import ./game { Game }
import ./player { game_after, say }
import ./story

test "`repay` takes each lot in turn, and says why it refuses one" {
  var game = game_after(6, ["next", "open E6 D7 J2"])
  expect say(edit game, "repay E6 J2 C4 A2 F3 F3 F6 D5 F7") == """
    E6: Nobody here is out of pocket.
    J2: Nobody here is out of pocket.
    C4: Nobody here is out of pocket.
    A2: Nobody here is out of pocket.
    F3: You repay the pharmacy $11,500.
    F3: Nobody here is out of pocket.
    F6: You repay the Farouk house $8,350.
    D5: You repay the butcher $8,500.
    F7: You repay the Hale house $1,450.
    """

  expect story.status(game) == "[Season 2 of 12, $200 to spend] Your orders?"
  expect say(edit game, "repay E7") == "E7: That costs $4,600, and you have $200."
}

test "`look` ends with what `repay` would cost, which starts again with each storm" {
  var game = Game(24)
  for _ in 0..2 {
    expect not say(edit game, "look H3").contains("repay")
    _ = say(edit game, "next")
    expect say(edit game, "look H3").ends_with("\n  `repay` would cost $10,000.")
    expect say(edit game, "repay H3") == "H3: You repay the butcher $10,000."
  }

  _ = say(edit game, "open E5")
  expect not say(edit game, "look E5").contains("repay")
}

test "repaying isn't work, and changes no water and no damage" {
  var game = game_after(6, ["next"])
  var unpaid = copy game
  _ = say(edit game, "repay F6 F3")
  news = say(edit game, "next")
  expect not news.contains("This season's work")
  unpaid_news = say(edit unpaid, "next")
  expect news.lines().has(
    unpaid_news.lines().first_where(line => line.starts_with("Damage so far"))
      else panic("each storm has a score")
  )
  expect game.water == unpaid.water and game.latest == unpaid.latest
  expect game.money == unpaid.money - 8350 - 11_500
}
