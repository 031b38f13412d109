test below_surface {
  0  => "0 cm down"
  -4 => "4 cm above ground"
}

test "looking at a lot doesn't give away its soil" (number: u32, spot: Spot) {
  text = lot_report(Game(number), spot).join("\n")
  expect text.contains("Nobody has dug here.")
  expect not Soil.all.any(soil => text.contains(soil.name))
}
