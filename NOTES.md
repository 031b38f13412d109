# Notes

## Rules that must always hold
1. Every liter of rain is still stored somewhere, has evaporated, or was carried out of town.
2. Water only moves toward a lower level, unless a pump moves it.
3. Sealing a basement never removes water from the world. Nor does any other work.
4. A test hole tells me the true level of the groundwater at its lot, to the nearest centimeter.
   Once it has seen a storm, it also gives the true "Last season's high", whether or not the water
   rose.
5. I pay the listed price, never more than I have, and nothing for an order that's refused.
6. The old bed stays hidden until I dig or the last season ends, and in every town I can afford to
   reopen all of it, not counting test holes.
7. Every household counts exactly once in every poll, and I keep the job exactly when I prevent 70%
   and win the vote.
8. No household is ever repaid more than the damage it suffered, and repaying changes no water, no
   damage figure and no share prevented.
9. The voters tell me nothing about undug soil, except through the water.
10. `canvass` costs nothing and changes nothing, and any poll that it gives is exactly the one that
    I'd see right after opening that lot, whether or not I can afford to. Under the poll come the
    households whose vote or reason would change, as in `voters`, with no heading or amounts. Each
    lot that's named is answered on its own. There's no poll for a lot that's already open, or for a
    home or shop without a test hole of its own.
11. The game never sends me to a command that I can no longer give. So while the other storms list
    their five worst-hit lots and end with the poll, the last lists every damaged lot, as `report`
    would, and ends with every vote cast, as `voters` would.
12. Whenever a shop with no drain of its own is damaged "up the floor drain", that storm's news and
    `report` have exactly one line about the sewer, after the damage lines. The line names each
    narrow length of Main Street's sewer that held 70 cm, even if no shop was damaged. If there's no
    such length, it counts those shops, listed or not. With neither, there's no line. Work done
    since the storm doesn't alter it.

## Other rules that a player would notice
### Water and damage
- The hills catch as much rain as the town does, and it counts in the account. They feed the old bed.
- A season is a storm and then dry weeks. `hole` and `holes` read the level after the dry weeks.
- A season's high is the highest water in the whole season, which may be what it began with. Damage
  goes by it, and it's the depth in the damage report and in `look`'s "The last storm left 47 cm of
  water here".
- The storm before the term adds none of its own damage to any total, but the water that it leaves
  in a cellar counts toward the first season's high.
- A cellar is damaged from 2 cm: $1,000 plus $150 a centimeter for a home, and $2,000 plus $250 for
  a shop. A street is damaged from 10 cm, at $100 a centimeter. Damage doesn't come out of the budget.
- The damage report names the way in that brought the most of the water that a cellar held at its
  deepest. It says "left from before" if more than that was there when the season began.
- Surface water runs down cellar steps above 6 cm, or 30 cm if the cellar is sealed.
- Water in a sealed cellar stays until it evaporates or is pumped, unless it's above the seal.
- Shops' floor drains run to the Main Street sewer, unless the lot has a drain of its own.

### Orders
- Work can't be undone, and has no running cost.
- Opening a lot removes its building, seal and pump. The cellar is left as a pit, which holds water
  and dries as a cellar does.
- A drain beside an opened lot is joined to its channel, at no charge.
- `repay` pays a standing household's whole loss from the budget, never a part, and may be used
  again after later storms. `look` gives the cost. It isn't work, so alone it brings no "This
  season's work" line. What was repaid isn't returned if the lot is bought later.
- If a line names several lots, each is ordered in turn, and a refusal doesn't stop the rest. If
  any name is mistyped, none is ordered.
- `buy` means `open`, `?` means `help`, and a lot's name alone means `look`. Case doesn't matter.
- The end of input ends the game quietly. There are no saved games.

### Votes and the ending
- Each home and shop that stood at the start is a household, even once it's bought. Its loss is its
  damage in the term so far, less what's been repaid. Its no-work damage, which `voters` heads "No
  work", is its damage in the same storms with no work done.
- A household's vote, at any moment, is the first of these that fits:
  1. Bought, on the old bed: "for: freed the stream".
  2. Bought, off the bed: "against: lost to a ditch".
  3. Shares a side with a household that was lost to a ditch: "against: fears being next". Opened
     yards and streets frighten nobody.
  4. Loss above its no-work damage: "against: worse off".
  5. No-work damage of zero: stays home.
  6. Loss at most half its no-work damage: "for: better off".
  7. Otherwise: "against: still waiting".
- `voters` lists all who don't stay home, from A1, B1 to J7, with no amounts for a bought household.
  It ends with the poll.
- The poll after the last storm is the vote, so that storm's losses can't be repaid. Those who stay
  home count for neither side.
- The share prevented is rounded toward zero. With 70% prevented but the vote lost, the chief is
  voted out, and below 70% the vote changes nothing.
