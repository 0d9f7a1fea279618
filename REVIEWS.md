# Reviews

## 2027-01-08, at 281526d
One bug, of speed. I found no wrong answer, and no lost data or panic beyond the known gaps below.

### Bug: `:together` takes minutes when pieces hold their place
**Input.** Give n jobs to n slots. A piece is `(slot, job)`, as README.md suggests. Step k offers
`(k, job)` for each job that's left, with an appeal of 1. The cost is the sum of |slot - job|. Use
`Settings { pairing: :together }`, `random.new(1)` and `stet build`. To compare, offer `(0, job)` at
every step, which leaves the offers as many and the answers as long.

**Right answer.** About the same time for both. README.md says "Time goes with the number of offers,
and with the number of strengths that have been learned", and puts the cost of `:together` down to
its strengths. Rounds 1 and 2 start with just as many of each, either way.

**What it did.**

| n | Round | Strengths before it | `(0, job)` | `(slot, job)` |
|-|-|-|-|-|
| 200 | 1 | 0 | 0.009 s | 0.10 s |
| 400 | 1 | 0 | 0.03 s | 0.82 s |
| 1,000 | 1 | 0 | 0.31 s | 13 s, and 12 s on a second try |
| 1,000 | 2 | 1,000,000 | 2.3 s | 82 s, and 92 s on a second try |

Twice the slots make four times the offers, but take eight times as long. With 300 slots, 100 rounds
took 304 s against 11 s, though that search also learns more strengths. With `:in_order`, the 1,000
slots take 0.15 s a round.

### Known gaps, for the owner to decide
README.md or NOTES.md names each of these, so none counts as a bug.
- **New limits can erase what was learned, without warning.** On 100 towns, rounds had settled on a
  trip of 883. After setting the floor to 1 and straight back, the next round's best was 2,095. A
  ceiling of 0.003 did the same. The colony's best was kept. This is NOTES.md's open question.
- **A refused change is a panic, so a search that isn't saved is lost.** With the default floor,
  `change_settings(ceiling: 0.001)` ends the program. A build says only `stopped: Where at` and a
  line of the package, and not which setting was wrong.
- **A damaged save can open as another colony.** With `"best"` misspelled in its JSON, it has no best.
  With `"pairing"` taken out, an unpaired colony becomes `:in_order`. Saved bytes often still open
  with one bit flipped.
- **A generator of under 16 bits skews the search, without warning.** With a 15-bit number modulo n,
  as from some C libraries' `rand`, the last four of ten equal offers got none of 20,000 ants. With a
  byte, all took the first.

### What I tried
All of it was from callers in projects of their own.
- 3,000 random problems with ties, dead ends, repeated offers and appeals from 0 to infinity, under
  all four pairings. Each had up to 40 steps: rounds, polished rounds, suggestions, saves, restarts
  and changes of settings, with limits from 5e-324 to the largest float. A separate model, with exact
  fractions for the chances, agreed on every strength, best, dead end, call of the polisher, dropped
  answer and count of random numbers.
- Saves in both formats after a change, with nine kinds of piece, such as Chars, i128s, Decimals, byte
  lists and texts that look like JSON. All read back, as did one of 3 million strengths. The nine
  were refused wherever they were cut short, and no flipped bit caused a panic.
- Thirteen changes that are out of range, including NaNs. All were refused.
- README.md's examples, which print what it says.

### What's called proved
On a copy, each of these slips left all 143 claims proved, though the tests caught it.
- `polish` calls the polisher twice, and throws its replies away. The claims are about that helper's
  calls, and nothing ties those to the polisher's.
- A round of a colony with no best asks the rules to add a piece that isn't on offer. That claim's
  rounds all come after a suggestion has succeeded.
