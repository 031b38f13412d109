import ./player { game_after, say }

test below_surface {
  0  => "0 cm down"
  -4 => "4 cm above ground"
}

test "looking at a lot doesn't give away its soil" (number: u32, spot: Spot) {
  text = lot_report(Game(number), spot).join("\n")
  expect text.contains("Nobody has dug here.")
  expect not Soil.all.any(soil => text.contains(soil.name))
}

test "`look` gives a lot's measures, its work and its water" {
  var game = game_after(1, ["seal F3", "pump F3", "drain F3"])
  expect say(edit game, "look F3") == """
    F3: the toyshop, 401 cm above the river.
      The cellar is 191 cm deep. It's sealed. It has a pump.
      A narrow drain runs here.
      Nobody has dug here.
      The last storm left 47 cm of water here.
      Possible: hole $2,000, widen $25,000, open $45,000
    """
}
