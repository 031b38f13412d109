# The River Under Main Street

A terminal game. You're the public works chief of a town that paved over a stream, where keeping
one cellar dry sends the water into another. Work out where the old bed runs, prevent 70% of
three years' flood damage, and win two thirds of the town's vote.

    stet build
    tmp/main              # a new town
    tmp/main --town 1     # the same town and weather every time

## Playing
Each season you get $60,000 and a forecast. Give orders, one to a line, and type `next` for the
storm. Water maps and a damage report follow, with whose cellars your work made drier or wetter,
and then a poll. The last storm lists all of its damage, and every vote cast.

    hole J3 J5     dig test holes: gravel is the old bed, silt is beside it, clay is farther off
    seal F3        keep groundwater out of a cellar
    pump E5        pump a cellar out, perhaps toward the neighbors
    drain F1       lay a drain
    widen F4       replace a narrow pipe
    open J5        buy a lot, and dig the channel there
    repay F3       pay a household for its flood damage
    next           end the season

One season's money won't cover all of those, but what you don't spend carries over.
`help` has the prices, and `look C3`, `map`, `water`, `report`, `holes` and `voters` cost nothing.
Water that comes "through the walls" is a clue to the bed. Water that comes "up the floor drain" is
the sewer's.

Every home and shop has a vote. You win it by halving that household's flood losses, with work or by
repaying them, or by buying it out to free the stream. Razing a building off the bed loses its vote
and its neighbors'. NOTES.md has the exact rules.

`canvass E2` is free, and gives the poll as it would stand if you opened that lot now, with the
households that would change. A home or a shop needs a test hole first, since its vote would tell
you whether it's on the bed.

## What's proved
These hold in every town, whatever has been built. Three gaps apply to all of them:

- The proofs cover what the game works out. Reading your line, and printing the right words and
  numbers in reply, are only tested, except where a rule below says more.
- Damage and a hole's crest go by the season's high-water mark. The mark is proved to be no lower
  than the water at the season's start or end. That it's exactly the highest water is only tested.
- That the game never crashes or hangs is only tested.

The rules:

- **Rain.** All of it is stored, evaporated or carried out of town, to the liter, and each season's
  account has the true amounts. A storm drops exactly its depth over the town and its hills, and
  only outdoors. That it falls evenly is only tested.
- **Flow.** Unless it's pumped, water goes to the lower level, and never so far that the levels
  cross. It flows only within a lot, to the next lot, between the hills and the old bed, or between
  a shop and Main Street's sewer. That the right places are joined, and lie at the right heights, is
  only tested.
- **Leaving town.** Water is carried out only from the lots on the river bank, and never from a
  cellar. It has to stand above its outlet, and no outlet below ground is lower than the river.
- **Pumps.** Every cellar with a pump is pumped, and no other. In each of a season's 500 steps, a
  pump moves 800 liters, or what's there, and loses none. The water goes to the same lot or the
  next, and never straight into a cellar. Whether a channel, a drain or the ground gets it is only
  tested.
- **Seals.** Sealing adds, removes and moves no water, and nor does any other order. Below the top
  of its seal, no water enters a sealed cellar, and none leaves except by drying or by a pump. No
  work changes how fast a place dries. The rate itself is only tested, and only for cellars.
- **Test holes.** A hole reads the groundwater to within half a centimeter, and the sentence "Water
  stands…" gives that number. If the hole saw the last storm, "Last season's high was…" gives its
  crest, which is within half a centimeter of the high-water mark. A reading says nothing else.
- **Orders.** An order is accepted exactly when the term isn't over, the job is allowed there and
  you can pay. It costs the listed price, and does that job on that lot alone. One that's refused
  changes nothing, and nor does looking or a mistyped line. Each lot that you name is ordered once,
  in turn. You get $60,000 a season.
- **The bed.** It's an unbroken course of gravel from the hills to the river, and none is dug at the
  start. A term's $720,000 can buy all of it, not counting test holes.
- **The bed's secret.** Flooding is a clue to the bed. Apart from that, undug soil makes no
  difference to which jobs are allowed, or to what `look`, `voters` and `canvass` say. That the maps
  and the other reports don't give it away is only tested.
- **Repaying.** It's accepted exactly when the term isn't over, the lot is a standing home or shop
  with a loss, and you can pay all of it. It costs just that loss, and changes nothing but your money
  and what that household has been repaid. So no water, damage or share prevented changes. Nobody
  is ever repaid more than their damage.
- **Votes.** A household's damage starts at zero, and each storm adds its own lot's. The same goes
  for the damage that it would have had with no work done. It votes by the seven rules in NOTES.md.
  Each home and shop that stood at the start counts exactly once in a poll, on the side that it
  votes for. Who `voters` lists, and with what amounts, is only tested.
- **Canvassing.** It costs nothing and changes nothing. It's refused only for a lot that's open, or
  a home or shop with no test hole, and your money makes no difference. The poll and the changed
  votes that it works out are exactly those that opening the lot would bring. That the reply shows
  them as they are, for each lot that you name, is only tested.
- **The sewer.** If a shop with no drain of its own is damaged, and its water is put down to the
  floor drain, the sewer's report has exactly one line. Working out how the water got in, what that
  line says, and printing it with the damage are only tested.
- **The last storm.** The reply that ends the term has a line for every damaged lot, and for every
  household that votes. What those lines say, and that the reply names no command, are only tested.
- **The ending.** Each lot's damage is priced by the rule in NOTES.md, and your total is set against
  the same storms in a town where nothing is done. You keep the job exactly when you prevent at
  least 70%, and at least twice as many vote for you as against. The best ending takes that vote,
  85% and every lot of the bed. Adding up the lots' damages is only tested.

## What else is only tested
- The printed maps and reports, including how water got into a cellar.
- That no water goes into a cellar, a pipe or a channel that was never dug or laid.
- That the bed passes under Main Street without touching itself, and has silt beside it.
- The weather, and that a town's number replays it.
- The balance, in a few towns: following the gravel wins there, only patching cellars doesn't, and
  razing the worst-hit lots seldom wins the vote. That isn't so in every town. In towns 0 to 199,
  following the gravel keeps the job in 182. Widening Main Street once and then razing the
  worst-hit lots keeps it in 31, and giving them drains and pumps instead keeps it in 77.

## The code
src/water.stet holds the water, and src/plumbing.stet lays a town out as tanks and gaps, which
src/storm.stet runs. src/mixture.stet follows where a cellar's water came from. src/game.stet has
the seasons and the money, src/ledger.stet each lot's losses, and src/votes.stet the poll and the
canvass. src/session.stet answers each line, with the help of the maps, reports and story modules.
Only src/main.stet reads or prints.
