// The game's set pieces: the briefing, the help, each season's news and the council's verdict.
import ./game { Game, allowance, goal_percent }
import ./maps { bed_map, town_map, water_maps }
import ./money { dollars }
import ./storm_reports { Listing, damage_report, lists_all_damage, rain_account, side_effects }
import ./vote_reports { lists_all_votes, poll_line, voter_report }
import ./votes { Poll }
import ./weather { season_name, storm_in, term_seasons }
import ./works { Job, price }

fn lines_of(text: Str) -> List<Text> { text.lines().map(line => "{line}") }

fn heading(title: Str) -> List<Text> { ["", "--- {title} ".pad_end(78, '-')] }

pub fn briefing(game: Game) -> List<Text> {
  lines_of("""
    THE RIVER UNDER MAIN STREET                                  Town {game.number}

    The cellars are wet again, and the last public works chief has resigned.
    Old-timers say that a stream once came out of the western hills, and wound
    its way east to the river, right through town. Nobody remembers where.

    You have three years and {dollars(allowance)} a season. To keep the job, you must prevent
    {goal_percent}% of the flood damage and also win a vote. The almanac says that your last
    winter will bring the storm of the century.

    Then the town votes, and you need two thirds. `voters` shows who's with you.
    """)
    + heading("The storm before you came")
    + water_maps(game.latest)
    + [""]
    + damage_report(game.latest, :worst_lots)
    + season_opening(game)
    + ["", "Try `hole J4` to look for the stream, `next` to face the storm, or `help`."]
}

fn job_price(job: Job) -> Text { dollars(price(job, :home)).pad_start(7) }

pub fn help() -> List<Text> {
  lines_of("""
    Work is done at once. Name one lot or several, as in `hole J2 J3`.
      hole  {job_price(:hole)}  Shows the soil and the water level. Gravel is the old bed,
                     silt lies beside it, and clay is farther off.
      seal  {job_price(:seal)}  Keeps out groundwater to 90 cm, and closes the floor drain.
                     The water has to go somewhere else.
      pump  {job_price(:pump)}  Lifts a cellar's water into a channel next door, or the lot's
                     own drain. With neither, it runs off toward the neighbors.
      drain {job_price(:drain)}  Takes a lot's water to a drain, a channel or the river beside
                     it. When the pipes are full, it runs backward.
      widen {job_price(:widen)}  Replaces a narrow drain. The water hurries on to the next one.
      open           Buys a lot and digs a channel: {dollars(price(:open, :yard))} for open ground,
                     {dollars(price(:open, :home))} for a home, {dollars(price(:open, :street))} to bridge a street, {dollars(price(:open, :shop))} for
                     a shop. It's deep on the old bed and a mere ditch elsewhere,
                     and only a pond until it joins up with the river.
                     Razing a building off the bed loses its vote, and its
                     neighbors' votes too.
      repay          Pays a standing home or shop its whole loss: its damage in
                     your term, less what you've repaid. `look` gives the cost.
    These are free:
      next     ends the season, and brings its storm. Unspent money carries over.
      look C3  describes a lot.          map     draws the town.
      water    maps the last storm.      report  lists all its damage.
      holes    reads your test holes.    quit    ends the game, which isn't saved.
      voters   lists who's for you and against you, and why.
      canvass  gives the poll as it would stand if you opened a lot now, as in
               `canvass E2`. A home or a shop needs a test hole first.
    """)
}

pub fn season_opening(game: Game) -> List<Text> {
  kind = storm_in(game.number, game.season).kind
  heading(season_name(game.season))
    + town_map(game)
    + ["", "Forecast: {kind.label}, {kind.least} to {kind.most} mm."]
}

pub fn status(game: Game) -> Text {
  "[Season {game.season + 1} of {term_seasons}, {dollars(game.money)} to spend] Your orders?"
}

// What every storm's news tells, up to the score.
fn storm_and_score(game: Game, listing: Listing) -> List<Text> {
  claim if listing == :every_lot { lists_all_damage(result, game.latest) }

  latest = game.latest
  var lines = heading("{latest.storm.millimeters} mm falls in {latest.storm.kind.label}")
  lines += water_maps(latest) + [""] + damage_report(latest, listing)
  if game.latest_without_new_work is some(without) { lines += [""] + side_effects(latest, without) }
  prove if listing == :every_lot { lists_all_damage(lines, latest) }
  lines + [""] + rain_account(latest.account) + ["", score(game)]
}

pub fn storm_news(game: Game) -> List<Text> {
  storm_and_score(game, :worst_lots) + [poll_line(Poll(game))]
}

// The last storm is told in full, since it's then too late to ask for `report` or `voters`.
pub fn last_storm_news(game: Game) -> List<Text> {
  claim lists_all_damage(result, game.latest)
  claim lists_all_votes(result, game)

  votes = voter_report(game)
  prove lists_all_votes(votes, game)
  storm_and_score(game, :every_lot) + votes
}

fn score(game: Game) -> Text {
  percent = game.percent_prevented()
  result = if percent >= 0 { "{percent}% prevented" } else { "{-percent}% worse" }
  "Damage so far: {dollars(game.damage())}, against {dollars(game.no_work_damage())} with no work. {result}."
}

table judgment(percent: Int, stream_runs_free: Bool, won_vote: Bool) -> Str {
  goal_percent.. | _     | false => "The cellars are drier, but the town has had enough. You're voted out."
  85..           | true  | true  => "They name the stream after you. By summer there are herons on Main Street."
  goal_percent.. | true  | true  => "You keep the job. Children are already damming the stream with stones."
  goal_percent.. | false | true  => "You keep the job. But on quiet nights you can still hear water underfoot."
  _              | true  | _     => "The stream is free, but too late for too many. Your successor gets the credit."
  40..           | false | _     => "The council thanks you for your efforts, and advertises the post."
  0..            | false | _     => "You're dismissed. Your files are stored in the town hall's cellar."
  _              | false | _     => "You're dismissed. The town would have been drier with no chief at all."
}

pub proof fn endings_are_earned(percent: Int, is_free: Bool, won_vote: Bool) {
  spec words = judgment(percent, is_free, won_vote)
  claim words.starts_with("They name") == (percent >= 85 and is_free and won_vote)
  claim (words.starts_with("They name") or words.starts_with("You keep the job"))
    == (percent >= 70 and won_vote)
  claim words.starts_with("The cellars") == (percent >= 70 and not won_vote)
  claim if percent < 70 { words == judgment(percent, is_free, not won_vote) }
}

fn how_to_replay(game: Game) -> Text {
  "To try this town again, start the game with --town {game.number}."
}

pub fn verdict(game: Game) -> List<Text> {
  proved require game.is_over()
  spec words = judgment(game.percent_prevented(), game.stream_runs_free(), Poll(game).is_won())
  claim result.ends_with(["{words}", "", how_to_replay(game)])

  vote = Poll(game)
  opened = game.town.bed.count(spot => game.town.at(spot).use == :channel)
  heading("The council meets") + bed_map(game) + [
    "",
    "You reopened {opened} of the stream's {game.town.bed.size} lots.",
    "You prevented {game.percent_prevented()}% of the damage, and the goal was {goal_percent}%.",
    "The vote was {vote.in_favor} for you and {vote.against} against, and you needed two thirds.",
    "{judgment(game.percent_prevented(), game.stream_runs_free(), vote.is_won())}",
    "",
    how_to_replay(game),
  ]
}

test "each ending begins at its own share" {
  for (percent, is_free, opening) in [
    (85, true, "They name the stream"),
    (84, true, "You keep the job. Children"),
    (70, true, "You keep the job. Children"),
    (69, true, "The stream is free, but"),
    (100, false, "You keep the job. But"),
    (69, false, "The council thanks you"),
    (40, false, "The council thanks you"),
    (39, false, "You're dismissed. Your files"),
    (0, false, "You're dismissed. Your files"),
    (-1, false, "You're dismissed. The town"),
  ] {
    expect judgment(percent, is_free, true).starts_with(opening)
    expect judgment(percent, is_free, false)
      .starts_with(if percent >= 70 { "The cellars are drier" } else { opening })
  }
}

test "a chief keeps the job exactly on the terms that the briefing gives for it" {
  sentences = briefing(Game(1)).join(" ").split('.').filter(sentence => sentence.contains("job"))
  expect not sentences.is_empty()

  // A player may go by any one of these sentences, so each has to give all of the terms.
  for terms in sentences {
    goal = terms.words().filter_map(word => (try word.strip_suffix("%")).to_int()).first() else 0
    for percent in -100..=100 {
      for (is_free, won_vote) in [(false, false), (false, true), (true, false), (true, true)] {
        words = judgment(percent, is_free, won_vote)
        expect (words.starts_with("You keep") or words.starts_with("They name"))
          == (percent >= goal and (won_vote or not terms.contains("vote")))
      }
    }
  }
}
