# Reviews

## 2027-01-07, of cf02704
No bug found.

### What I tried
All of it was on the built game.
- 1,500 whole terms of random orders, against a separate model of the rules in NOTES.md. It checked
  the money, each hole's soil, the damages, `repay`, `voters`, every poll, a `canvass` before each
  order, the rain account and the ending. Each term was then replayed with only its accepted work,
  and had the same damage and the same rain carried out. So holes, repayments and free commands
  changed neither. The water's own physics was read, and not modeled again.
- Twelve plans of play in each of towns 0 to 199. The README's 182 and 31 wins are right.
- The 14 given cases, which match byte for byte.
- Repeated orders, mixed case, commas, tabs, CRLF, a NUL, a last line with no newline, closed input,
  the game piped into itself, and good and bad values of `--town`.
- A lot named a million times on one line: 7 s for `canvass`, and under 1 s for `look`, `hole` and
  `repay`.

### For the owner to decide
None of these breaks a stated rule.
1. **Patching can keep the job, with no stream found.** Each season, `widen` all of row 4, and then
   `drain` and `pump` each lot in `report`, worst first. That wins 77 of towns 0 to 199, with no
   hole dug and no lot opened. Town 3 ends with 74% prevented, and a vote of 28 to 2. Should finding
   the bed matter more?
2. **Freeing the whole stream can lose the job.** In 15 of those towns, a chief who knows the bed
   and opens it from the river up, as fast as the money comes, misses 70%. Town 117 gets 58%. The 18
   towns that following the gravel loses can all be won by a chief who knows the bed, widens Main
   Street first, and spends what's left on pumps.
3. **The last storm points to a `report` that can't be asked for.** With `--town 1` and twelve
   `next`s, it prints "and 22 more. `report` lists them all.", and the game then ends. So the worst
   storm's full damage, and who voted which way, are never shown. The given examples have this too.
4. **A dear bed leaves little for test holes.** In towns 1415 and 2742 it costs $695,000. Following
   the gravel keeps the job there, but opens 16 of 17 lots, and so misses the best ending.
5. **`canvass` asks for a hole even where the answer is known.** In town 6, `hole D1` finds clay, so
   E1 is off the bed. `canvass E1` still says "Dig a test hole first", which costs $2,000. This
   belongs with the open question in NOTES.md.

## 2027-01-07, of d488a03
No bug found. This review looked at the water and the printed maps and reports, which the first one
didn't model.

### What I tried
- 1,000 whole terms of random work on the built game, against a model of the water. It checked both
  water maps, the town map, each damage line, the sewer line, the rain account, the holes' levels
  and crests, and "This season's work" with its drier and wetter cellars. All matched. The model's
  flows were written from the code, so it checks the reports, and not the choice of physics. It
  traced each cellar's water in its own way, and always agreed on how the water got in.
- In that model, each seal, pump, drain, widening and opening alone, for the first storm of towns 0
  to 199. No seal or pump made its own cellar wetter. Sealing a wet cellar raised another by 2 cm or
  more in 60% of cases, as the spec intends.
- 2,000 towns with no work done. Every storm fit its forecast, and every town had damage to prevent.
- A real terminal, with Ctrl-C, Ctrl-D, an arrow key and pasted lines, and a caller that waits for
  each prompt over a pipe. Also bad UTF-8, a 200 MB line, a folder as input and a full output device.

### For the owner to decide
NOTES.md or `help` allows each of these, but a player could be misled. Each example was run on the
built game, and the counts across towns come from the model.
1. **The sewer can flood shops with no word that it backed up.** With `--town 32`, `widen H4` and
   `next`, D3 takes 11 cm "up the floor drain". There's no sewer line, though E4 is still narrow.
   Once Main Street is all wide, the line can never appear, yet shops still flood that way in 199 of
   towns 0 to 199. With `--town 23`, `widen G4 H4` and two `next`s, that costs $37,000 in one storm.
   Should the report say that the sewer was full?
2. **A drain often floods a dry home.** With `--town 159`, `drain H2` and `next`, H2 takes 72 cm
   instead of 1, and loses $11,800. A lone drain on a home that the first storm would have spared
   floods it in 47% of cases. `help` does say that a drain can run backward, but it can't be taken
   out again, and closing it takes an $18,000 seal.
3. **The storm before the term can count against the chief.** With `--town 61`, `seal I6` and
   `next`, I6 is charged $1,300 for 2 cm "left from before", all of it from that storm. NOTES.md says
   both that this storm doesn't count, and that damage may go by the water that a season began
   with. It's rare: 2 cellars in towns 0 to 199.
4. **A hole can say "rose" of water that never did.** With `--town 27`, `hole C7` and `next`, `holes`
   reads 228 cm down. After another `next`, it says "Water stands 241 cm down, and rose to 228 cm
   down in the last storm." The number is right, but it's just where the season began.
