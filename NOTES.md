# Notes

## Open questions about the spec
- The spec doesn't say how a game ends. Here the player has a term of three years, and is judged
  against the same town, under the same storms, with no work done.
- "Test holes report the true level" is read as the level of the groundwater at that lot, to the
  nearest centimeter, with no noise.
- The spec doesn't ask for saved games, so there are none. A town's number replays it.
- Should a term's money cover finding the bed, as well as buying it? Rule 6 is read as buying alone.
  The dearest bed in towns 0 to 99,999 costs $695,000, which leaves enough for only 12 test holes.
  The gravel-following plan in src/balance.tests digs about 29, and never finishes in the 162 towns
  whose bed costs $685,000 or more. So it misses the best ending, though it keeps the job in 161.
  The alternative is to cap a bed's price at about $660,000, which changes those numbers' towns.
- Should it be possible to keep the job without finding the stream? Here only the damage counts. In
  towns 0 to 299, following the gravel wins 274 games. Buying the worst-hit lots, with no test hole,
  wins 241, and only sealing them wins 11. The alternative is to count a lost building as damage,
  or to ask for some of the bed to be open.

## Rules that must always hold
1. Every liter of rain is still stored somewhere, has evaporated, or was carried out of town.
2. Water only moves toward a lower level, unless a pump moves it.
3. Sealing a basement never removes water from the world. Nor does any other work.
4. A test hole tells me the true level.
5. I pay the listed price, never more than I have, and nothing for an order that's refused.
6. The old bed stays hidden until I dig, and in every town I can afford to reopen all of it.

## Other rules that a player would notice
- The hills catch as much rain as the town does, and it counts in the account. They feed the old bed.
- A season is a storm and then dry weeks. Damage and a hole's crest go by the highest water in the
  whole season, which may be what it began with. `hole` and `holes` read the level after the dry
  weeks.
- A cellar is damaged from 2 cm: $1,000 plus $150 a centimeter for a home, and $2,000 plus $250 for
  a shop. A street is damaged from 10 cm, at $100 a centimeter. Damage doesn't come out of the budget.
- The damage report names the way in that brought the most of the water that a cellar held at its
  deepest. It says "left from before" if more than that was there when the season began.
- Surface water runs down cellar steps above 6 cm, or 30 cm if the cellar is sealed.
- Water in a sealed cellar stays until it evaporates or is pumped, unless it's above the seal.
- Shops' floor drains run to the Main Street sewer, unless the lot has a drain of its own.
- The sewer is reported as backed up only where a narrow length of Main Street's held 70 cm. A shop
  can flood up its floor drain without that.
- Work can't be undone, and has no running cost. Opening a lot removes its building, seal and pump.
- An opened home or shop leaves its cellar as a pit, which holds water and dries as a cellar does.
- A drain beside an opened lot is joined to its channel, at no charge.
- If a line names several lots, each is ordered in turn, and a refusal doesn't stop the rest. If
  any name is mistyped, none is ordered.
- `buy` means `open`, `?` means `help`, and a lot's name alone means `look`. Case doesn't matter.
- The share prevented is rounded toward zero. At 85%, with the whole bed open, the ending is better.
- The end of input ends the game quietly. The bed is only revealed after the last season.
