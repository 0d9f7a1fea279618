# Notes

## Open questions
- Is this exception to rule 19 acceptable? With `:together`, an offer's chance rests on its pairing
  with every piece so far. If a long answer keeps repeating k different pieces, and just a few of
  them are on offer at a time, each step takes k additions, and I know of no way round that which
  keeps the chances. With 200 pieces, two on offer and 10,000 steps, a round takes 0.15 s, against
  0.02 s before anything is learned. For now the chances win.

## Rules that must always hold
1. An answer only has pieces that I offered, each at the step where it was chosen.
2. No strength is ever below my floor or above my ceiling.
3. Every piece that I offer can be chosen, whatever has been learned, though my source of random
   numbers is never asked for an n above 65,536.
4. A dead end makes nothing stronger, and is never given to me as an answer.
5. The best cost never rises, and it's the cost that I gave for the best answer.
6. A round strengthens the choices in its best answer, and lets all the others fade.
7. A search that I save and resume goes on exactly as if it hadn't stopped.
8. After any round that succeeds, the best answer is one that the rules of that round allow, at the
   cost that they give it, wherever the colony came from.
9. A suggestion or a round that fails changes nothing.
10. An answer of mine, suggested or polished, is kept or learned from only if my rules allow it, and
    only at the cost that they give it.
11. Polishing never makes a round's best worse than its ants' best. A polisher that never beats them
    leaves the search exactly as it would be without one.
12. My rules are never asked to add a piece that they haven't just offered.
13. A change of settings never alters my best answer, my count of rounds, the pairing, a setting that
    I don't name, or a strength that's within the new limits.
14. Every round and every lesson after a change follows the new settings.
15. Changing settings to the values that they already have changes nothing.
16. A change of settings never ends my program, and one that's refused changes nothing.
17. A change of limits moves just the strengths that are outside them, each to the nearer one, and
    changing back doesn't undo that.
18. A JSON save never opens with a setting or a count of rounds that it doesn't hold.
19. Under every pairing, a round's time goes with its offers and the learned strengths.

## Other rules
- The best answer ever found isn't strengthened again unless it's also a round's best, or I suggest
  it with lessons.
- Every strength fades in a round of nothing but dead ends, so 56 such rounds in a row erase all
  that the defaults have learned.
- Any rate above 0, up to 1, is accepted, though one below about 1e-16 learns nothing.
- Of answers that cost the same, the first one found is kept.
- A choice that an answer makes several times is reinforced once.
- How much a choice gains doesn't depend on the cost, so costs can have any scale or sign.
- Strengths are floats, so a move that's too small to represent doesn't happen. A strength may stop
  just short of the ceiling.
- No offer has less than about one chance in four billion against its step's favorite.
- A piece that's offered twice in one step has both chances.
- A step with a single offer takes no random number. Any other takes four, each below 65,521, so a
  generator needs at least 16 bits.
- Offers that all have no appeal count as equally appealing. Beside an infinite appeal, a finite
  one counts as none.
- If nothing is offered at the start, the answer is the empty one, unless `cost` calls it a dead end.
- With `:together`, a piece's pairing strength is its mean with all the pieces chosen so far.
  `:first` is only learned with `:in_order` and `:either_way`.
- The check of the best answer reports the first thing that disagrees. If the new cost isn't finite,
  that's `BadRules.cost`, as it is for an ant, since a new colony wouldn't help.
- The check of a suggested or polished answer also reports the first thing that's wrong. It doesn't
  look at appeals, so a negative or NaN one is only refused when an ant meets it.
- An empty list from my polisher is an answer, and is checked like any other. Only none is "nothing".
- An answer that goes to my polisher uses up the count, whatever comes back.
- Only the ants' answers of the same round count as repeats. One is still polished if it was in an
  earlier round, or if my polisher has already returned the same pieces.
- Each polished answer is checked before the next goes to my polisher, so a failure stops it there.
- A polished run that fails keeps its earlier rounds, but doesn't tell me how many they dropped.
- A change of limits doesn't put strengths halfway between the new ones, even before the first round.
- A choice that new limits leave level with the baseline stays in `strengths.learned` until a round
  or a lesson fades it.
