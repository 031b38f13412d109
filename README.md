# The River Under Main Street

A terminal game. You're the public works chief of a town that paved over a stream, where keeping
one cellar dry sends the water into another. Work out where the old bed runs, and prevent 70% of
three years' flood damage.

    stet build
    tmp/main              # a new town
    tmp/main --town 1     # the same town and weather every time

## Playing
Each season you get $60,000 and a forecast. Give orders, one to a line, and type `next` for the
storm. Water maps and a damage report follow, with whose cellars your work made drier or wetter.

    hole J3 J5     dig test holes: gravel is the old bed, silt is beside it, clay is farther off
    seal F3        keep groundwater out of a cellar
    pump E5        pump a cellar out, perhaps toward the neighbors
    drain F1       lay a drain
    widen F4       replace a narrow pipe
    open J5        buy a lot, and dig the channel there
    next           end the season

One season's money won't cover all of those, but what you don't spend carries over.
`help` has the prices, and `look C3`, `map`, `water`, `report` and `holes` cost nothing. Water that
comes "through the walls" is a clue to the bed. Water that comes "up the floor drain" is the sewer's.

## What's proved
- All rain is stored, evaporated or carried out of town, to the liter. Each season's account adds
  up, and its rain is exactly the storm's depth over the town and its hills.
- Water that flows between two places goes to the one with the lower level, and never so far that
  the levels cross. Water that leaves town was above the level of its outlet. A pump moves water
  without losing any, and none runs in a town that has none.
- No order, including sealing a cellar, adds, removes or moves any water.
- A test hole's reading of the present level is within half a centimeter of the groundwater.
- An order costs what the price table says, and never more than you have. One that's refused
  changes nothing.

## What's only tested
- Which places are joined to which, where pumps send their water, and where jobs are allowed.
- The printed maps and reports, the damages, and a hole's record of a storm's crest.
- That the bed is one course from the hills to the river, that the town map and `look` don't show
  it before you dig, and that a term's money can buy it all (in 2,000 towns).
- The balance, in a few towns: following the gravel wins, and only patching cellars doesn't.

## The code
src/water.stet holds the water, and src/plumbing.stet lays a town out as tanks and gaps, which
src/storm.stet runs. src/game.stet has the seasons and the money. src/session.stet answers each
line, with the help of the maps, reports and story modules. Only src/main.stet reads or prints.
