# Notes

## Open questions
There are none.

## Rules that must always hold
1. An answer only has pieces that I offered, each at the step where it was chosen. My rules are never
   asked to add a piece that they haven't just offered.
2. No strength is ever below my floor or above my ceiling.
3. Every piece that I offer can be chosen, whatever has been learned, though my source of random
   numbers is never asked for an n above 65,536.
4. A dead end makes nothing stronger, and is never given to me as an answer.
5. The best cost never rises, and it's the cost that I gave for the best answer. After any round that
   succeeds, that round's rules allow the best answer at that cost, wherever the colony came from.
6. A round strengthens the choices in its best answer, and lets all the others fade.
7. A search that I save and resume goes on exactly as if it hadn't stopped. A JSON save never opens
   with a setting or a count of rounds that it doesn't hold.
8. A round, a suggestion or a change of settings that fails changes nothing, and a change of settings
   never ends my program.
9. An answer of mine, suggested or polished, is kept or learned from only if my rules allow it, and
   only at the cost that they give it.
10. Polishing never makes a round's best worse than its ants' best. A polisher that never beats them
    leaves the search exactly as it would be without one.
11. A change of settings alters just the settings that I name, and the strengths that are outside the
    new limits, even before the first round. Each of those strengths moves to the nearer limit, and
    changing back doesn't undo that. So naming the values that the settings have changes nothing.
12. Every round and every lesson after a change follows the new settings.
13. Under every pairing, a round's time goes with its offers and the learned strengths. There's one
    exception, where the chances win. With `:together`, if a long answer keeps repeating k different
    pieces, and just a few of them are on offer at a time, each step can take k additions.

## Other rules
- The best answer ever found fades like any other, unless it's also a round's best, or I suggest it
  with lessons. Every strength fades in a round of nothing but dead ends, so 56 such rounds in a row
  erase all that the defaults have learned.
- A choice that an answer makes several times is reinforced once.
- How much a choice gains doesn't depend on the cost, so costs can have any scale or sign.
- Strengths are floats, so a move that's too small to represent doesn't happen. A strength may stop
  just short of the ceiling, and a rate below about 1e-16 learns nothing.
- A choice that new limits leave level with the baseline stays in `strengths.learned` until a round
  or a lesson fades it.
- However weak an offer is, it has about one chance in four billion against its step's favorite.
- A piece that's offered twice in one step has both chances.
- A step with a single offer takes no random number. Any other takes four, each below 65,521.
- Offers that all have no appeal count as equally appealing. Beside an infinite appeal, a finite
  one counts as none.
- If nothing is offered at the start, the answer is the empty one, unless `cost` calls it a dead end.
- With `:together`, a piece's pairing strength is its mean with all the pieces chosen so far.
  `:first` is only learned with `:in_order` and `:either_way`.
- The check of a best, suggested or polished answer reports the first thing that's wrong. It doesn't
  look at appeals, so a negative or NaN one is only refused when an ant meets it.
- If the best answer's new cost isn't finite, that's `BadRules.cost` and not a stale best, since a
  new colony wouldn't help.
- An empty list from my polisher is an answer, and is checked like any other. Only none is "nothing".
- An answer that goes to my polisher uses up the count, whatever comes back.
- Only the ants' answers of the same round count as repeats. One is still polished if it was in an
  earlier round, or if my polisher has already returned the same pieces.
- Each polished answer is checked before the next goes to my polisher, so a failure stops it there.
- A polished run that fails keeps its earlier rounds, but doesn't tell me how many they dropped.
