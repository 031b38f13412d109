# Reviews

## 2027-01-07, of cf02704
No bug found.

### What I tried
All of it was on the built game.
- 1,500 whole terms of random orders, against a separate model of the rules in NOTES.md. It checked
  the money, each hole's soil, the damages, `repay`, `voters`, every poll, a `canvass` before each
  order, the rain account and the ending. Each term was then replayed with only its accepted work,
  and had the same damage and the same rain carried out. So holes, repayments and free commands
  changed neither. The water's own physics was read, and not modeled again.
- Twelve plans of play in each of towns 0 to 199. The README's 182 and 31 wins are right.
- The 14 given cases, which match byte for byte.
- Repeated orders, mixed case, commas, tabs, CRLF, a NUL, a last line with no newline, closed input,
  the game piped into itself, and good and bad values of `--town`.
- A lot named a million times on one line: 7 s for `canvass`, and under 1 s for `look`, `hole` and
  `repay`.

### For the owner to decide
None of these breaks a stated rule.
1. **Patching can keep the job, with no stream found.** Each season, `widen` all of row 4, and then
   `drain` and `pump` each lot in `report`, worst first. That wins 77 of towns 0 to 199, with no
   hole dug and no lot opened. Town 3 ends with 74% prevented, and a vote of 28 to 2. Should finding
   the bed matter more?
2. **Freeing the whole stream can lose the job.** In 15 of those towns, a chief who knows the bed
   and opens it from the river up, as fast as the money comes, misses 70%. Town 117 gets 58%. The 18
   towns that following the gravel loses can all be won by a chief who knows the bed, widens Main
   Street first, and spends what's left on pumps.
3. **The last storm points to a `report` that can't be asked for.** With `--town 1` and twelve
   `next`s, it prints "and 22 more. `report` lists them all.", and the game then ends. So the worst
   storm's full damage, and who voted which way, are never shown. The given examples have this too.
4. **A dear bed leaves little for test holes.** In towns 1415 and 2742 it costs $695,000. Following
   the gravel keeps the job there, but opens 16 of 17 lots, and so misses the best ending.
5. **`canvass` asks for a hole even where the answer is known.** In town 6, `hole D1` finds clay, so
   E1 is off the bed. `canvass E1` still says "Dig a test hole first", which costs $2,000. This
   belongs with the open question in NOTES.md.
