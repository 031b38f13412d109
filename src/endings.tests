// Plays whole terms, and checks each poll and the council's verdict.
import ./game { Game }
import ./session { respond }

// Each item has one season's orders, with semicolons between them. Returns all that's printed.
fn play_term(number: u32, seasons: [Str]) -> List<Text> {
  var game = Game(number), lines = List<Text>()
  for orders in seasons {
    for order in orders.split(';') { lines += respond(edit game, order).lines }
    lines += respond(edit game, "next").lines
  }

  lines
}

// Gives each poll as for, against and staying home.
fn polls_in(lines: [Text]) -> List<(Int, Int, Int)> {
  lines.filter(line => line.starts_with("Poll: ")).map(line => {
    [in_favor, against, absent] =
      line.words().filter_map(word => word.to_int()) else panic("a poll has three numbers")
    (in_favor, against, absent)
  })
}

fn ending_of(lines: [Text]) -> Text { lines.last_items(6)[..4].join("\n") }

test "a chief who's one vote short is voted out" {
  lines = play_term(25, [
    "widen E4; widen I4",
    "open B5",
    "open J1; open J5",
    "open D5",
    "open F3; open B7",
    "",
    "open I5; open H5",
    "",
    "open E5; open B6; open F2",
    "",
    "open F6; open G4; open I4",
    "",
  ])
  expect polls_in(lines) == [
    (6, 17, 17),
    (6, 17, 17),
    (6, 18, 16),
    (11, 13, 16),
    (13, 11, 16),
    (14, 11, 15),
    (13, 14, 13),
    (18, 9, 13),
    (18, 9, 13),
    (19, 9, 12),
    (18, 11, 11),
    (21, 11, 8),
  ]
  expect ending_of(lines) == """
    You reopened 6 of the stream's 16 lots.
    You prevented 80% of the damage, and the goal was 70%.
    The vote was 21 for you and 11 against, and you needed two thirds.
    The cellars are drier, but the town has had enough. You're voted out.
    """
}

test "exactly two thirds keeps the job, without the whole bed" {
  lines = play_term(96, [
    "widen H4; widen I4",
    "open J3",
    "open F5; open D2",
    "open J5",
    "open B3; open B2",
    "open H5",
    "",
    "open D3; open A3; open E2",
    "",
    "",
    "",
    "open B6; open F2; open I4",
  ])
  expect polls_in(lines) == [
    (3, 20, 19),
    (6, 17, 19),
    (9, 14, 19),
    (12, 12, 18),
    (15, 9, 18),
    (15, 9, 18),
    (18, 6, 18),
    (19, 5, 18),
    (19, 5, 18),
    (19, 5, 18),
    (19, 6, 17),
    (22, 11, 9),
  ]
  expect ending_of(lines) == """
    You reopened 8 of the stream's 16 lots.
    You prevented 83% of the damage, and the goal was 70%.
    The vote was 22 for you and 11 against, and you needed two thirds.
    You keep the job. But on quiet nights you can still hear water underfoot.
    """
}

test "following the gravel wins every vote, and the best ending" {
  lines = play_term(20, [
    "widen G4; widen J4; hole J2; hole J6; hole J3",
    "open J3; hole I3",
    "open I3; hole H3; open H3; hole G3; hole H4; hole H2",
    "open H2; hole G2; hole H1",
    "open H1; hole G1; open G1; hole F1",
    "open F1; hole E1",
    "open E1; hole D1; open D1; hole C1; hole D2",
    "open D2; hole C2; hole D3; open D3; hole C3",
    "open C3; hole B3",
    "open B3; hole A3; hole B4; open B4; hole A4; hole B5",
    "open B5; hole A5; hole B6",
    "open B6; hole A6; open A6",
  ])
  expect polls_in(lines) == [
    (7, 12, 21),
    (9, 10, 21),
    (15, 4, 21),
    (22, 4, 14),
    (24, 2, 14),
    (24, 2, 14),
    (24, 2, 14),
    (24, 2, 14),
    (24, 2, 14),
    (24, 2, 14),
    (24, 2, 14),
    (31, 0, 9),
  ]
  expect ending_of(lines) == """
    You reopened 17 of the stream's 17 lots.
    You prevented 93% of the damage, and the goal was 70%.
    The vote was 31 for you and 0 against, and you needed two thirds.
    They name the stream after you. By summer there are herons on Main Street.
    """
}

test "the vote is printed below the goal too, and leaves the judgment as it was" {
  lines = play_term(6, [""; 12])
  expect polls_in(lines) == [
    (0, 16, 21),
    (0, 22, 15),
    (0, 22, 15),
    (0, 22, 15),
    (0, 24, 13),
    (0, 24, 13),
    (0, 24, 13),
    (0, 24, 13),
    (0, 24, 13),
    (0, 24, 13),
    (0, 24, 13),
    (0, 28, 9),
  ]
  expect ending_of(lines) == """
    You reopened 0 of the stream's 16 lots.
    You prevented 0% of the damage, and the goal was 70%.
    The vote was 0 for you and 28 against, and you needed two thirds.
    You're dismissed. Your files are stored in the town hall's cellar.
    """
}
