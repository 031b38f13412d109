// Plays whole terms, and checks each poll, the council's verdict and the last storm's news. Where
// one ending gives way to the next is checked beside `judgment`, in story.stet.
import random
import ./game { Game }
import ./grid { Spot, all_spots }
import ./player { mixed_orders, say }

// Each item has one season's orders, with semicolons between them. Returns all the replies.
fn play_term(number: u32, seasons: [Str]) -> Text {
  var game = Game(number), replies = List<Text>()
  for orders in seasons {
    for order in orders.split(';') { replies.push(say(edit game, order)) }
    replies.push(say(edit game, "next"))
  }

  replies.join("\n")
}

// Gives each poll as for, against and staying home.
fn polls_in(output: Str) -> List<(Int, Int, Int)> {
  output.lines().filter(line => line.starts_with("Poll: ")).map(line => {
    [in_favor, against, absent] =
      line.words().filter_map(word => word.to_int()) else panic("a poll has three numbers")
    (in_favor, against, absent)
  })
}

// The council's findings stand between the map of the bed and the line that closes the game.
fn ending_of(output: Str) -> Text {
  (_, some(rest)) = output.cut_text("*** still buried\n\n") else panic("the map has a legend")
  (findings, some(last)) = rest.cut_text("\n\n") else panic("a blank line follows the findings")
  expect last.starts_with("To try this town again") and not last.contains("\n")
  findings
}

test "a chief who's one vote short is voted out" {
  output = play_term(25, [
    "widen E4; widen I4",
    "open B5",
    "open J1; open J5",
    "open D5",
    "open F3; open B7",
    "",
    "open I5; open H5",
    "",
    "open E5; open B6; open F2",
    "",
    "open F6; open G4; open I4",
    "",
  ])
  expect polls_in(output) == [
    (6, 17, 17),
    (6, 17, 17),
    (6, 18, 16),
    (11, 13, 16),
    (13, 11, 16),
    (14, 11, 15),
    (13, 14, 13),
    (18, 9, 13),
    (18, 9, 13),
    (19, 9, 12),
    (18, 11, 11),
    (21, 11, 8),
  ]
  expect ending_of(output) == """
    You reopened 6 of the stream's 16 lots.
    You prevented 80% of the damage, and the goal was 70%.
    The vote was 21 for you and 11 against, and you needed two thirds.
    The cellars are drier, but the town has had enough. You're voted out.
    """
}

test "exactly two thirds keeps the job, without the whole bed" {
  output = play_term(96, [
    "widen H4; widen I4",
    "open J3",
    "open F5; open D2",
    "open J5",
    "open B3; open B2",
    "open H5",
    "",
    "open D3; open A3; open E2",
    "",
    "",
    "",
    "open B6; open F2; open I4",
  ])
  expect polls_in(output) == [
    (3, 20, 19),
    (6, 17, 19),
    (9, 14, 19),
    (12, 12, 18),
    (15, 9, 18),
    (15, 9, 18),
    (18, 6, 18),
    (19, 5, 18),
    (19, 5, 18),
    (19, 5, 18),
    (19, 6, 17),
    (22, 11, 9),
  ]
  expect ending_of(output) == """
    You reopened 8 of the stream's 16 lots.
    You prevented 83% of the damage, and the goal was 70%.
    The vote was 22 for you and 11 against, and you needed two thirds.
    You keep the job. But on quiet nights you can still hear water underfoot.
    """
}

test "following the gravel wins every vote, and the best ending" {
  output = play_term(20, [
    "widen G4; widen J4; hole J2; hole J6; hole J3",
    "open J3; hole I3",
    "open I3; hole H3; open H3; hole G3; hole H4; hole H2",
    "open H2; hole G2; hole H1",
    "open H1; hole G1; open G1; hole F1",
    "open F1; hole E1",
    "open E1; hole D1; open D1; hole C1; hole D2",
    "open D2; hole C2; hole D3; open D3; hole C3",
    "open C3; hole B3",
    "open B3; hole A3; hole B4; open B4; hole A4; hole B5",
    "open B5; hole A5; hole B6",
    "open B6; hole A6; open A6",
  ])
  expect polls_in(output) == [
    (7, 12, 21),
    (9, 10, 21),
    (15, 4, 21),
    (22, 4, 14),
    (24, 2, 14),
    (24, 2, 14),
    (24, 2, 14),
    (24, 2, 14),
    (24, 2, 14),
    (24, 2, 14),
    (24, 2, 14),
    (31, 0, 9),
  ]
  expect ending_of(output) == """
    You reopened 17 of the stream's 17 lots.
    You prevented 93% of the damage, and the goal was 70%.
    The vote was 31 for you and 0 against, and you needed two thirds.
    They name the stream after you. By summer there are herons on Main Street.
    """
}

test "the vote is printed below the goal too, and leaves the judgment as it was" {
  output = play_term(6, [""; 12])
  expect polls_in(output) == [
    (0, 16, 21),
    (0, 22, 15),
    (0, 22, 15),
    (0, 22, 15),
    (0, 24, 13),
    (0, 24, 13),
    (0, 24, 13),
    (0, 24, 13),
    (0, 24, 13),
    (0, 24, 13),
    (0, 24, 13),
    (0, 28, 9),
  ]
  expect ending_of(output) == """
    You reopened 0 of the stream's 16 lots.
    You prevented 0% of the damage, and the goal was 70%.
    The vote was 0 for you and 28 against, and you needed two thirds.
    You're dismissed. Your files are stored in the town hall's cellar.
    """
}

test "freeing the whole stream keeps the job below 85%, without the best ending" {
  output = play_term(1, [
    "open J5",
    "open I5",
    "open I4; open I3",
    "open H3; open G3",
    "open F3",
    "open F2; open E2",
    "open D2; open D3",
    "open C3; open B3",
    "open B4",
    "open B5; open A5",
    "",
    "",
  ])
  expect ending_of(output) == """
    You reopened 16 of the stream's 16 lots.
    You prevented 82% of the damage, and the goal was 70%.
    The vote was 27 for you and 1 against, and you needed two thirds.
    You keep the job. Children are already damming the stream with stones.
    """
}

test "freeing the whole stream from the hills down can come too late" {
  output = play_term(3, [
    "open A5",
    "open B5",
    "open B4; open B3",
    "open B2; open C2",
    "open D2",
    "open D3; open E3",
    "open F3",
    "open F2; open G2",
    "open H2; open I2",
    "open J2",
    "",
    "",
  ])
  expect ending_of(output) == """
    You reopened 15 of the stream's 15 lots.
    You prevented 64% of the damage, and the goal was 70%.
    The vote was 23 for you and 7 against, and you needed two thirds.
    The stream is free, but too late for too many. Your successor gets the credit.
    """
}

test "sealing cellars can prevent half of the damage, and still lose the job" {
  output = play_term(2, [
    "seal F5; seal F3; seal H3",
    "seal E3; seal A5; seal D3",
    "seal D5; seal I3; seal D2",
    "seal B5; seal B6; seal I2",
    "seal B3; seal A3; seal A6; seal E2",
    "seal A2; seal B1; seal I1; seal H2",
    "",
    "",
    "",
    "",
    "",
    "",
  ])
  expect ending_of(output) == """
    You reopened 0 of the stream's 16 lots.
    You prevented 55% of the damage, and the goal was 70%.
    The vote was 12 for you and 20 against, and you needed two thirds.
    The council thanks you for your efforts, and advertises the post.
    """
}

test "a chief whose one ditch makes the floods worse is dismissed" {
  output = play_term(3, [
    "open I4",
    "",
    "",
    "",
    "",
    "",
    "",
    "",
    "",
    "",
    "",
    "",
  ])
  expect ending_of(output) == """
    You reopened 0 of the stream's 15 lots.
    You prevented -17% of the damage, and the goal was 70%.
    The vote was 0 for you and 31 against, and you needed two thirds.
    You're dismissed. The town would have been drier with no chief at all.
    """
}

// Plays a term of town 1, in which the sewer is widened and then these lots are opened as money
// allows. Returns all that's printed.
fn term_of_opening(spots: [Spot]) -> Text {
  var game = Game(1), replies = List<Text>()
  for line in ["widen F4 G4", "next"] { replies.push(say(edit game, line)) }
  while not game.is_over() {
    for spot in spots { replies.push(say(edit game, "open {spot}")) }
    replies.push(say(edit game, "next"))
  }

  replies.join("\n")
}

test "the best ending takes the whole bed, and one buried lot is enough to miss it" {
  upstream = Game(1).town.bed.reversed()
  whole = term_of_opening(upstream)
  expect whole.count("For the first time in a century") == 1
  expect whole.contains("You reopened 16 of the stream's 16 lots.")
  expect whole.contains("They name the stream after you.")

  all_but_one = term_of_opening(upstream[..15])
  expect not all_but_one.contains("For the first time in a century")
  expect all_but_one.contains("You reopened 15 of the stream's 16 lots.")
  expect all_but_one.contains(" 5 *** ~~~   .   .   .   .   .   . ~~~ ~~~\n")
  expect all_but_one.contains("You keep the job. But on quiet nights")
}

test "the last storm lists every damaged lot and every voter, before the council meets" {
  output = play_term(1, [""; 12])
  (_, some(last_storm)) =
    output.cut_text("mm falls in the hundred-year") else panic("it ends the term")
  (_, some(news)) = last_storm.cut_text("\n\n") else panic("a blank line follows the maps")
  expect news.cut_text("\n\n--- The council meets").0 == """
    Damage: $321,700 on 27 lots.
      F3 the toyshop          96 cm up the floor drain  $26,000
      E3 the tailor           92 cm up the floor drain  $25,000
      E5 the theater          90 cm up the floor drain  $24,500
      B5 the butcher          78 cm through the walls   $21,500
      B3 the diner            77 cm through the walls   $21,250
      F5 the library          66 cm up the floor drain  $18,500
      A5 the tavern           59 cm through the walls   $16,750
      H3 the pharmacy         54 cm through the walls   $15,500
      J5 the laundry          46 cm through the walls   $13,500
      A3 the grocery          42 cm up the floor drain  $12,500
      D2 the Russo house      71 cm through the walls   $11,650
      F2 the Costa house      71 cm through the walls   $11,650
      F1 the Baptiste house   69 cm through the walls   $11,350
      E2 the Varga house      67 cm through the walls   $11,050
      B6 the Mbeki house      53 cm through the walls    $8,950
      H2 the Larsen house     51 cm through the walls    $8,650
      I5 the barbershop       26 cm through the walls    $8,500
      E1 the Singh house      49 cm through the walls    $8,350
      I2 the Abbott house     46 cm through the walls    $7,900
      B2 the Chen house       45 cm through the walls    $7,750
      A6 the Lopez house      40 cm through the walls    $7,000
      J3 the bookshop         18 cm through the walls    $6,500
      D1 the Reyes house      36 cm through the walls    $6,400
      H5 the florist          15 cm through the walls    $5,750
      I6 the Kim house         9 cm through the walls    $2,350
      H1 the Jansen house      4 cm through the walls    $1,600
      J2 the Quinn house       2 cm through the walls    $1,300
    The Main Street sewer backed up behind narrow pipe at F4 G4.

    Of 14,700,000 liters of rain, 12,866,670 were carried out of town,
    901,822 evaporated, and 931,508 are stored in the valley.

    Damage so far: $1,388,000, against $1,388,000 with no work. 0% prevented.
         Household           Vote                            Loss   No work
      D1 the Reyes house     against: still waiting        $8,600    $8,600
      E1 the Singh house     against: still waiting       $26,600   $26,600
      F1 the Baptiste house  against: still waiting       $63,600   $63,600
      H1 the Jansen house    against: still waiting        $2,900    $2,900
      B2 the Chen house      against: still waiting       $15,050   $15,050
      D2 the Russo house     against: still waiting       $41,950   $41,950
      E2 the Varga house     against: still waiting       $37,650   $37,650
      F2 the Costa house     against: still waiting       $47,900   $47,900
      H2 the Larsen house    against: still waiting       $48,900   $48,900
      I2 the Abbott house    against: still waiting       $46,650   $46,650
      J2 the Quinn house     against: still waiting        $1,300    $1,300
      A3 the grocery         against: still waiting       $15,000   $15,000
      B3 the diner           against: still waiting       $69,000   $69,000
      E3 the tailor          against: still waiting      $133,000  $133,000
      F3 the toyshop         against: still waiting      $153,000  $153,000
      H3 the pharmacy        against: still waiting       $99,000   $99,000
      J3 the bookshop        against: still waiting       $49,750   $49,750
      A5 the tavern          against: still waiting       $28,000   $28,000
      B5 the butcher         against: still waiting       $73,250   $73,250
      E5 the theater         against: still waiting      $134,500  $134,500
      F5 the library         against: still waiting       $84,250   $84,250
      H5 the florist         against: still waiting       $23,500   $23,500
      I5 the barbershop      against: still waiting       $44,000   $44,000
      J5 the laundry         against: still waiting       $99,000   $99,000
      A6 the Lopez house     against: still waiting        $8,900    $8,900
      B6 the Mbeki house     against: still waiting       $25,100   $25,100
      F6 the Fischer house   against: still waiting        $1,300    $1,300
      I6 the Kim house       against: still waiting        $2,350    $2,350
    Poll: 0 for you, 28 against, 14 staying home.
    """
}

test "a last storm that does no damage still lists the voters, bought or standing" {
  output = play_term(3, [
    "widen D4; widen I4; hole J2",
    "open J2; hole I2",
    "open I2; hole H2; open H2; hole G2",
    "open G2; hole F2; open F2; hole E2; hole F3",
    "open F3; hole E3",
    "open E3; hole D3",
    "open D3; hole C3; hole D4; hole D2; open D2; hole C2",
    "open C2; hole B2; open B2; hole A2; hole B3",
    "open B3; hole A3; hole B4",
    "open B4; hole A4; hole B5; open B5",
    "hole A5; open A5",
    "",
  ])
  expect output.count("The Main Street sewer backed up into 3 shops.") == 1
  expect output.contains("""
    Damage so far: $179,350, against $1,481,150 with no work. 87% prevented.
         Household           Vote                            Loss   No work
      B1 the Moreau house    for: better off               $1,900   $13,550
      D1 the Okafor house    for: better off               $2,350   $17,250
      F1 the Kaplan house    for: better off               $4,000   $39,600
      H1 the Ueda house      for: better off               $3,100   $29,750
      J1 the Greene house    for: better off               $2,050   $18,550
      A2 the Ito house       for: better off                   $0    $4,900
      B2 the Dubois house    for: freed the stream
      E2 the Kim house       for: better off               $4,300   $40,850
      F2 the Abbott house    for: freed the stream
      I2 the Novak house     for: freed the stream
      J2 the Reyes house     for: freed the stream
      A3 the tavern          for: better off                   $0    $9,500
      B3 the bakery          for: freed the stream
      D3 the bookshop        for: freed the stream
      E3 the pharmacy        for: freed the stream
      F3 the florist         for: freed the stream
      H3 the diner           for: better off               $3,000   $91,250
      I3 the laundry         for: better off               $7,750   $80,750
      J3 the toyshop         for: better off               $3,000   $24,750
      A5 the cinema          for: freed the stream
      B5 the hotel           for: freed the stream
      D5 the butcher         for: better off                   $0   $71,000
      E5 the theater         for: better off                   $0   $28,000
      F5 the tailor          for: better off               $9,500  $103,250
      H5 the barbershop      for: better off               $3,250  $152,000
      I5 the grocery         for: better off               $2,750   $39,750
      A6 the Walsh house     for: better off               $4,100   $21,500
      B6 the Chen house      for: better off               $3,650   $16,950
      H6 the Doyle house     against: still waiting        $1,450    $1,600
      I6 the Tran house      against: still waiting        $1,300    $1,450
    Poll: 28 for you, 2 against, 11 staying home.

    --- The council meets
    """)
}

test "a storm leaves lots out only while `report` can be asked for, and the last shows each vote" (
  number: u32,
) {
  set_time_limit(120s)
  var game = Game(number), rng = random.new(number)
  while not game.is_over() {
    for order in mixed_orders(edit rng) { _ = say(edit game, order.line()) }
    reply = say(edit game, "next")
    lines = reply.lines()
    damaged = all_spots.filter(spot => game.latest.damage_at(spot) > 0)
    listed = damaged.filter(spot => lines.any(line => {
      line.starts_with("  {spot} ")
        and line.contains(" cm ")
        and line.ends_with(" ${game.latest.damage_at(spot).with_commas()}")
    }))

    in_favor = lines.count(line => line.contains(" for: "))
    against = lines.count(line => line.contains(" against: "))
    if game.is_over() {
      // The game always puts a command's name between backticks.
      expect lines.filter(line => line.contains("`")) == []
      expect listed == damaged
      expect lines.has(
        "The vote was {in_favor} for you and {against} against, and you needed two thirds."
      )
    } else {
      expect listed.size == min(damaged.size, 5) and in_favor + against == 0
    }

    expect polls_in(reply).size == 1
  }
}
