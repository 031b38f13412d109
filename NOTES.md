# Notes

## Open questions about the spec
None.

## Rules that must always hold
1. Every liter of rain is still stored somewhere, has evaporated, or was carried out of town.
2. Water only moves toward a lower level, unless a pump moves it.
3. Sealing a basement never removes water from the world. Nor does any other work.
4. A test hole tells me the true level, and the true high of the last season.
5. I pay the listed price, never more than I have, and nothing for an order that's refused.
6. The old bed stays hidden until I dig, and in every town I can afford to reopen all of it.
7. Every household counts exactly once in every poll, and I keep the job exactly when I prevent 70%
   and win the vote.
8. No household is ever repaid more than the damage it suffered, and repaying changes no water, no
   damage figure and no share prevented.
9. The voters tell me nothing about undug soil, except through the water.
10. Canvassing costs nothing and changes nothing.
11. Any poll that `canvass` gives is exactly the one that I'd see right after opening that lot.
12. The game never sends me to a command that I can no longer give, and the last storm shows all of
    its damage and every vote cast.
13. Whenever a shop with no drain of its own is damaged "up the floor drain", that storm's report has
    exactly one line about the sewer.

## Other rules that a player would notice
- A term is three years, and is judged against the same town, under the same storms, with no work
  done. There are no saved games.
- A term's money covers buying the bed, but not always the test holes that find it. The job can be
  kept without the whole bed, or by patching alone, and freeing the stream may not keep it.
- A test hole reads the groundwater at its lot, to the nearest centimeter, with no noise. Once it
  has seen a storm, it also gives its crest as "Last season's high", whether or not the water rose.
- The hills catch as much rain as the town does, and it counts in the account. They feed the old bed.
- A season is a storm and then dry weeks. Damage and a hole's crest go by the highest water in the
  whole season, which may be what it began with. `hole` and `holes` read the level after the dry
  weeks.
- A cellar is damaged from 2 cm: $1,000 plus $150 a centimeter for a home, and $2,000 plus $250 for
  a shop. A street is damaged from 10 cm, at $100 a centimeter. Damage doesn't come out of the budget.
- A storm's news lists its five worst-hit lots, and ends with the poll. The twelfth lists every
  damaged lot, as `report` would, and ends with all that `voters` would print.
- The damage report names the way in that brought the most of the water that a cellar held at its
  deepest. It says "left from before" if more than that was there when the season began.
- Surface water runs down cellar steps above 6 cm, or 30 cm if the cellar is sealed.
- Water in a sealed cellar stays until it evaporates or is pumped, unless it's above the seal.
- Shops' floor drains run to the Main Street sewer, unless the lot has a drain of its own.
- The sewer's line follows the damage lines, in every storm's news and in `report`. It names each
  narrow length of Main Street's that held 70 cm. If there's none, it counts the damaged shops, listed
  or not, whose water came "up the floor drain" and which had no drain of their own in that storm.
  With neither, there's no line. Work done since the storm doesn't alter it.
- Work can't be undone, and has no running cost. Opening a lot removes its building, seal and pump.
- A drain may flood the cellar that it was meant to help, and can't be taken out.
- An opened home or shop leaves its cellar as a pit, which holds water and dries as a cellar does.
- A drain beside an opened lot is joined to its channel, at no charge.
- If a line names several lots, each is ordered in turn, and a refusal doesn't stop the rest. If
  any name is mistyped, none is ordered.
- `buy` means `open`, `?` means `help`, and a lot's name alone means `look`. Case doesn't matter.
- Each home and shop that stood at the start is a household, even once it's bought. Its loss is its
  damage in the term so far, less what's been repaid. Its yardstick is its damage in the same storms
  with no work done.
- The storm before the term adds none of its own damage to any total. But water that's still in a
  cellar when the term begins does count, toward the first season's damage.
- A household's vote, at any moment, is the first of these that fits:
  1. Bought, on the old bed: "for: freed the stream".
  2. Bought, off the bed: "against: lost to a ditch".
  3. Shares a side with a household that was lost to a ditch: "against: fears being next". Opened
     yards and streets frighten nobody.
  4. Loss above its yardstick: "against: worse off".
  5. Yardstick of zero: stays home.
  6. Loss at most half its yardstick: "for: better off".
  7. Otherwise: "against: still waiting".
- `voters` lists all who don't stay home, from A1, B1 to J7, with no amounts for a bought household.
  It ends with the poll, which also follows every storm.
- `canvass` gives the poll as it would stand with a lot opened now, whether or not I can afford it.
  Under it come the households whose vote or reason would change, as in `voters`, with no heading or
  amounts. Each lot that's named is answered on its own, against the town as it stands.
- `canvass` has no poll for a lot that's already open, or for a home or shop without a test hole of
  its own, even if the holes nearby settle its soil. A yard or a street needs no hole.
- `repay` pays a standing household's whole loss from the budget, never a part, and may be used
  again after later storms. `look` gives the cost. It isn't work, so alone it brings no "This
  season's work" line. What was repaid isn't returned if the lot is bought later.
- The poll after the last storm is the vote, so that storm's losses can't be repaid. It's won with
  at least twice as many for as against, and those who stay home count for neither side.
- With 70% prevented but the vote lost, the chief is voted out. Below 70% the vote changes nothing.
- The share prevented is rounded toward zero. At 85%, with the whole bed open and the vote won, the
  ending is better.
- The end of input ends the game quietly. The bed is only revealed after the last season.
