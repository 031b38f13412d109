# The River Under Main Street

This is a game that you play in a terminal, a line at a time. You're the public works chief of a
town that paved over a stream, where keeping one cellar dry sends the water into another. The floods
follow the stream's old bed, so you have to work out where it runs, and decide what to do about it.

Build the game with `stet build`, and start it with `tmp/main`. That picks a town for you. If you
give a number, as in `tmp/main --town 1`, you get the same town and the same weather every time.

## How to play a term
Your term is three years, which is twelve seasons. The town is a grid of lots, named from A1 to J7,
with hills to the west and a river to the east. Each season begins with a map, a forecast and
another $60,000, and what you don't spend carries over. Give your orders, each on its own line and
followed by one lot or several.

| Order | What it does |
|-|-|
| `hole` | It digs a test hole. Gravel is the old bed, silt is beside it, and clay is farther off. |
| `open` | It buys a lot and digs a channel there. |
| `seal` | It keeps groundwater out of a cellar. |
| `pump` | It pumps a cellar out, perhaps toward the neighbors. |
| `drain` | It lays a drain, which can run backward when the pipes are full. |
| `widen` | It replaces a narrow pipe. |
| `repay` | It pays a home or a shop for its flood damage. |

Then type `next` to face the season's storm. The game maps the water, reports the damage, says whose
cellars your work made drier or wetter, and takes a poll. Water that comes "through the walls" is a
clue to the bed, and water that comes "up the floor drain" is the sewer's.

Asking costs nothing. `help` has the prices, `look C3` describes a lot, and `map`, `water`,
`report`, `holes` and `voters` show what you know. `canvass E2` gives the poll as it would stand if
you opened that lot. `quit` ends the game.

After the twelfth storm, you keep your job if you've done two things. You must have prevented 70% of
the damage that the same storms would have done with no work at all, and you must win two thirds of
the vote. Every home and shop has a vote. You win it by halving that household's losses, with work
or by repaying them, or by buying it out to free the stream. Razing a building off the bed loses its
vote and its neighbors' votes. NOTES.md has the exact rules.

Reopening the bed is usually the way to win. But in some towns it isn't enough, and in some you can
keep the job by patching alone.

## An example
Start the game with `tmp/main --town 1`. After the briefing and the map, type the line that follows
each "Your orders?" below. This chief finds the bed beside the river, and opens its last lot.

```
[Season 1 of 12, $60,000 to spend] Your orders?
hole J4 J5
J4: Flood silt. The old bed is on a lot next door. Water stands 188 cm down.
J5: River gravel! This is the old bed. Water stands 211 cm down.
[Season 1 of 12, $56,000 to spend] Your orders?
canvass J5
J5: Opening it would leave 1 for you, 0 against, 41 staying home.
  J5 the laundry         for: freed the stream
[Season 1 of 12, $56,000 to spend] Your orders?
open J5
J5: You dig through the laundry, and the old bed sees daylight.
[Season 1 of 12, $11,000 to spend] Your orders?
next

--- 65 mm falls in a week of steady rain -------------------------------------
     Water in cellars (cm)                        Water on the surface (cm)
     A   B   C   D   E   F   G   H   I   J        A  B  C  D  E  F  G  H  I  J
 1       .   |   .   7  26   |   .   .   .     1  .  .  .  .  .  .  .  .  .  .
 2   .   .   |  15  13  18   |  14  12   .     2  .  .  .  .  .  .  .  .  .  4
 3   .  13   |      35  41   |  19       6     3  .  .  .  .  .  .  .  .  .  .
 4========================================     4  .  .  3  3  3  4  4  4  3  4
 5   .  14   |      35  14   |   .   .   ~     5  .  .  .  .  .  3  .  .  .  ~
 6   .   7   |   .       .   |   .   .   .     6  .  .  .  .  .  .  .  .  .  .
 7   .   .   |   .   .   .   |   .       .     7  .  .  .  .  .  .  .  .  .  3

Damage: $85,050 on 16 lots.
  F3 the toyshop          41 cm up the floor drain  $12,250
  E3 the tailor           35 cm up the floor drain  $10,750
  E5 the theater          35 cm up the floor drain  $10,750
  H3 the pharmacy         19 cm through the walls    $6,750
  B5 the butcher          14 cm through the walls    $5,500
  and 11 more. `report` lists them all.
The Main Street sewer backed up behind narrow pipe at F4 G4.

This season's work saved $33,450 in this storm.
  I2 the Abbott house     12 cm instead of 22: drier
  H2 the Larsen house     14 cm instead of 23: drier
  I5 the barbershop        0 cm instead of 9: drier
  and 14 more that got drier

Of 9,100,000 liters of rain, 8,845,352 were carried out of town,
413,356 evaporated, and the valley gave up 158,708 that it had stored.

Damage so far: $85,050, against $118,500 with no work. 28% prevented.
Poll: 5 for you, 16 against, 21 staying home.
```

The summer's map and forecast come next, and there's $71,000 to spend on following the bed upstream.

## What's proved
Stet's compiler proves these rules for every town, whatever you order. They're about what the game
works out. Unless a rule says otherwise, the words that are printed for it are only tested.

- **Rain.** Every liter is stored, evaporates or is carried out of town at the river bank.
- **Flow.** Water only moves to a lower level unless it's pumped. Only a cellar that has a pump is
  pumped, and a pump loses no water.
- **Seals.** No order adds, removes or moves any water. Below the top of its seal, no water enters a
  sealed cellar, and none leaves except by drying or by a pump.
- **Test holes.** A hole's reading gives the groundwater's level to the nearest centimeter, and the
  season's high that the game recorded.
- **Orders.** An order is accepted exactly when the term isn't over, the job is allowed there and
  you can pay. It costs the listed price, and does that job on that lot alone. A refusal, a question
  or a mistyped line changes nothing.
- **The bed.** It runs unbroken from the hills to the river, none of it is dug at the start, and a
  term's money can buy all of it, not counting test holes.
- **The bed's secret.** Apart from the floods, undug soil makes no difference to which jobs are
  allowed, to what `voters` and `canvass` say, or to what `look` says of an undug lot.
- **Repaying.** It costs just the household's loss, and changes no water and no damage. Nobody is
  ever repaid more than their damage.
- **Votes.** Each household votes by the rules in NOTES.md, and counts exactly once in a poll. A
  canvass works out just the poll and the changed votes that opening the lot would bring.
- **The sewer.** If the game finds that the sewer damaged a shop, the damage report ends with a line
  about the sewer.
- **The last storm.** Its news has a line for every damaged lot, and for every household that votes.
- **The ending.** Each lot's damage is priced as NOTES.md says. You keep the job exactly when you
  prevent 70% and win two thirds of the vote. The best ending takes that vote, 85% and opening
  the whole bed.

## What's only tested
The rest is tried on examples and on randomly drawn games, but isn't proved. That includes:

- Your line is read correctly, and the maps and reports show the right words and numbers.
- The other replies don't give the bed away.
- The season's high that the game records, which damage goes by, is exactly the highest water.
- A storm's total is the sum of its lots' damage, and the report is right about how water got in.
- The rain falls evenly, cellars dry at the right rate, and the ground, cellars, pipes and channels
  are joined in the right places and at the right heights.
- The bed passes under Main Street, and has silt beside it.
- A town's number replays its weather, and the game doesn't crash or hang.
- In a few towns, following the gravel wins, only patching cellars doesn't, and razing the worst-hit
  lots seldom wins the vote.

`stet prove --thorough` checks the proofs, and `stet test --thorough --scripts` runs the tests.

## The code
All of these files are in src/. Only main.stet reads or prints.

| Files | What they do |
|-|-|
| grid, town, founding, weather | They name the lots, and make a town and its storms from its number. |
| water, plumbing, storm | They hold the water, lay a town out as tanks and gaps, and run a season. |
| mixture, flood | They follow where a cellar's water came from, and price a storm's damage. |
| works, refusals, money | They define the jobs and their prices, and say why a request is refused. |
| game, ledger, votes | They keep the seasons and the budget, each lot's losses, and the poll. |
| commands, session | They read each line, and answer it. |
| maps, story | They draw the maps, and tell the briefing, the news and the verdict. |
| storm_reports, vote_reports, lot_reports | They word the reports on a storm, the voters and a lot. |
| secret | It proves that `look`, `voters` and `canvass` don't give the bed away. |

A module's tests are at its end, or in the .tests file of the same name. The rules that cross
modules have their own files: holes, orders, repay, canvass, sewer, endings and balance. The tests
share the helpers in player.tests and samples.tests, and test/run.sh plays the built program.
