# Notes

## Open questions about the spec
- The spec doesn't say how a game ends. Here the player has a term of three years, and is judged
  against the same town, under the same storms, with no work done.
- "Test holes report the true level" is read as the level of the groundwater at that lot, to the
  nearest centimeter, with no noise.
- The spec doesn't ask for saved games, so there are none. A town's number replays it.

## Rules that must always hold
1. Every liter of rain is still stored somewhere, has evaporated, or was carried out of town.
2. Water only moves toward a lower level, unless a pump moves it.
3. Sealing a basement never removes water from the world. Nor does any other work.
4. A test hole tells me the true level.
5. I pay the listed price, never more than I have, and nothing for an order that's refused.
6. The old bed stays hidden until I dig, and in every town I can afford to reopen all of it.
