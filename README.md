# The River Under Main Street

A terminal game. You're the public works chief of a town that paved over a stream, where keeping
one cellar dry sends the water into another. Work out where the old bed runs, prevent 70% of
three years' flood damage, and win two thirds of the town's vote.

    stet build
    tmp/main              # a new town
    tmp/main --town 1     # the same town and weather every time

## Playing
Each season you get $60,000 and a forecast. Give orders, one to a line, and type `next` for the
storm. Water maps and a damage report follow, with whose cellars your work made drier or wetter,
and then a poll.

    hole J3 J5     dig test holes: gravel is the old bed, silt is beside it, clay is farther off
    seal F3        keep groundwater out of a cellar
    pump E5        pump a cellar out, perhaps toward the neighbors
    drain F1       lay a drain
    widen F4       replace a narrow pipe
    open J5        buy a lot, and dig the channel there
    repay F3       pay a household for its flood damage
    next           end the season

One season's money won't cover all of those, but what you don't spend carries over.
`help` has the prices, and `look C3`, `map`, `water`, `report`, `holes` and `voters` cost nothing.
Water that comes "through the walls" is a clue to the bed. Water that comes "up the floor drain" is
the sewer's.

Every home and shop has a vote. You win it by halving that household's flood losses, with work or by
repaying them, or by buying it out to free the stream. Razing a building off the bed loses its vote
and its neighbors'. NOTES.md has the exact rules.

`canvass E2` is free, and gives the poll as it would stand if you opened that lot now, with the
households that would change. A home or a shop needs a test hole first, since its vote would tell
you whether it's on the bed.

## What's proved
These hold in every town, whatever has been built. Each says where its proof stops.

- **Rain.** All of it is stored, evaporated or carried out of town, to the liter. Each season's
  account gives the true amount of each, and its rain is exactly the storm's depth over the town and
  its hills. Rain lands only outdoors. That it falls evenly, and the printed account, are only
  tested.
- **Flow.** Water that flows between two places goes to the one with the lower level, and never so
  far that the levels cross. It flows only within a lot, to the next lot, between the hills and the
  old bed, or between a shop and Main Street's sewer. That each of those ways is there just when
  it should be, and the heights of the floors that levels are measured from, are only tested.
- **Pumps.** Just the cellars that have a pump are pumped. Each pump moves 800 liters, or what's
  there, in each of a season's 500 steps, and loses none. The water goes to the same lot or the
  next, and never straight into a cellar. Whether a channel, a drain or the ground gets it is only
  tested.
- **Seals.** No order adds, removes or moves any water: only `next` does. Water is carried out of
  town only from the lots on the river bank, from above its outlet, and never from a cellar. No
  outlet below ground is lower than the river. Unless it evaporates or is pumped, none enters or
  leaves a sealed cellar below the top of the seal (or of the doorstep, were that lower). No work
  changes how fast a place dries. The rate itself is tested only for cellars.
- **Test holes.** A hole's present reading is within half a centimeter of the groundwater, and
  that's the number in the sentence that `hole` replies with. Its crest is as close to the storm's
  recorded high-water mark, which is no lower than the water that the season began or ended with.
  That the mark is just the season's highest water, the crest's wording, and the sentences' way to
  the screen in `hole`, `holes` and `look` are only tested.
- **Orders.** An order is accepted exactly when the term isn't over, the job is allowed there and
  you can pay. It costs the listed price, and does that job on that lot alone. One that's refused
  changes nothing, and nor does looking or a mistyped line. Each lot that you name is ordered once,
  in turn. You get $60,000 a season. Reading a line as an order, and the prices that `help` and
  `look` print, are only tested.
- **The bed.** It's an unbroken course of gravel from the hills to the river, and a term's $720,000
  can buy all of it, not counting test holes. None is dug at the start. An undug lot's soil makes no
  difference to how the town map draws that lot, to what `look` says of it, or to which jobs are
  allowed. That no other page gives the bed away, but through the water, is only tested.
- **Repaying.** It's accepted exactly when the term isn't over, the lot is a standing home or shop
  with a loss, and you can pay all of it. It costs just that loss, and changes nothing but your money
  and what that household has been repaid. So no water, damage or share prevented changes. Nobody
  is ever repaid more than their damage. The replies, and the cost that `look` prints, are only
  tested.
- **Votes.** A household's damage and yardstick start at zero, and each storm adds its own lot's
  damage, with your work and with none. Its vote follows the seven rules in NOTES.md. Each home and
  shop that stood at the start counts exactly once in a poll, on the side that it votes for. With
  the same buildings, damages and repayments, the bed and the soil of unopened lots make no
  difference to a vote, the poll or what `voters` lists. The wording of that list, of the poll and
  of the final count is only tested.
- **Canvassing.** It costs nothing and changes nothing. It gives a poll for every lot but one that's
  open, or a home or shop with no test hole. That poll and the changed votes are just what an
  accepted order to open the lot brings. With the same buildings, work, damages and repayments, your
  money, the bed and the soil of undug lots make no difference to the reply. Its wording, reading
  the line, and that each lot you name is answered in turn are only tested.
- **The ending.** Each lot's recorded high-water mark is priced by the rule in NOTES.md, and your
  total is set against the same storms in a town where nothing is done. You keep the job exactly
  when you prevent 70%, and at least twice as many vote for you as against. The best ending takes
  that vote, 85% and every lot of the bed. Adding up the lots' damages is only tested.

The proofs are about calls that return. That the game never crashes or hangs is only tested:
indexes, overflow and the `require` lines are checked as it runs.

## What else is only tested
- The printed maps and reports, including how water got into a cellar.
- That no water goes into a cellar, a pipe or a channel that was never dug or laid.
- That the bed passes under Main Street without touching itself, and has silt beside it.
- The weather, and that a town's number replays it.
- The balance, in a few towns: following the gravel wins there, only patching cellars doesn't, and
  razing the worst-hit lots seldom wins the vote. That isn't so in every town. In towns 0 to 199,
  following the gravel keeps the job in 182. Widening Main Street once and then razing the
  worst-hit lots keeps it in 31.

## The code
src/water.stet holds the water, and src/plumbing.stet lays a town out as tanks and gaps, which
src/storm.stet runs. src/mixture.stet follows where a cellar's water came from. src/game.stet has
the seasons and the money, src/ledger.stet each lot's losses, and src/votes.stet the poll and the
canvass. src/session.stet answers each line, with the help of the maps, reports and story modules.
Only src/main.stet reads or prints.
