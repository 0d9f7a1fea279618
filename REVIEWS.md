# Reviews

## 2027-01-08, at 281526d
One bug, of speed. I found no wrong answer, and no lost data or panic beyond the known gaps below.

### Bug: `:together` takes minutes when pieces hold their place
**Input.** Give n jobs to n slots. A piece is `(slot, job)`, as README.md suggests. Step k offers
`(k, job)` for each job that's left, with an appeal of 1. The cost is the sum of |slot - job|. Use
`Settings { pairing: :together }`, `random.new(1)` and `stet build`. To compare, offer `(0, job)` at
every step, which leaves the offers as many and the answers as long.

**Right answer.** About the same time for both. README.md says "Time goes with the number of offers,
and with the number of strengths that have been learned", and puts the cost of `:together` down to
its strengths. Rounds 1 and 2 start with just as many of each, either way.

**What it did.**

| n | Round | Strengths before it | `(0, job)` | `(slot, job)` |
|-|-|-|-|-|
| 200 | 1 | 0 | 0.009 s | 0.10 s |
| 400 | 1 | 0 | 0.03 s | 0.82 s |
| 1,000 | 1 | 0 | 0.31 s | 13 s, and 12 s on a second try |
| 1,000 | 2 | 1,000,000 | 2.3 s | 82 s, and 92 s on a second try |

Twice the slots make four times the offers, but take eight times as long. With 300 slots, 100 rounds
took 304 s against 11 s, though that search also learns more strengths. With `:in_order`, the 1,000
slots take 0.15 s a round.

### Known gaps, for the owner to decide
README.md or NOTES.md names each of these, so none counts as a bug.
- **New limits can erase what was learned, without warning.** On 100 towns, rounds had settled on a
  trip of 883. After setting the floor to 1 and straight back, the next round's best was 2,095. A
  ceiling of 0.003 did the same. The colony's best was kept. This is NOTES.md's open question.
- **A refused change is a panic, so a search that isn't saved is lost.** With the default floor,
  `change_settings(ceiling: 0.001)` ends the program. A build says only `stopped: Where at` and a
  line of the package, and not which setting was wrong.
- **A damaged save can open as another colony.** With `"best"` misspelled in its JSON, it has no best.
  With `"pairing"` taken out, an unpaired colony becomes `:in_order`. Saved bytes often still open
  with one bit flipped.
- **A generator of under 16 bits skews the search, without warning.** With a 15-bit number modulo n,
  as from some C libraries' `rand`, the last four of ten equal offers got none of 20,000 ants. With a
  byte, all took the first.

### What I tried
All of it was from callers in projects of their own.
- 3,000 random problems with ties, dead ends, repeated offers and appeals from 0 to infinity, under
  all four pairings. Each had up to 40 steps: rounds, polished rounds, suggestions, saves, restarts
  and changes of settings, with limits from 5e-324 to the largest float. A separate model, with exact
  fractions for the chances, agreed on every strength, best, dead end, call of the polisher, dropped
  answer and count of random numbers.
- Saves in both formats after a change, with nine kinds of piece, such as Chars, i128s, Decimals, byte
  lists and texts that look like JSON. All read back, as did one of 3 million strengths. The nine
  were refused wherever they were cut short, and no flipped bit caused a panic.
- Thirteen changes that are out of range, including NaNs. All were refused.
- README.md's examples, which print what it says.

### What's called proved
On a copy, each of these slips left all 143 claims proved, though the tests caught it.
- `polish` calls the polisher twice, and throws its replies away. The claims are about that helper's
  calls, and nothing ties those to the polisher's.
- A round of a colony with no best asks the rules to add a piece that isn't on offer. That claim's
  rounds all come after a suggestion has succeeded.

## 2027-01-08, again, at e058946
No new bug. The code hasn't changed since the review above, so its bug and gaps still stand.

### Gaps, for the owner to decide
The package does as README.md says in each, so none counts as a bug. The first could hurt most.
- **With the default pairing, a restarted colony can do far worse than a new one, without warning.**
  Run README.md's bag for 100 rounds with `Settings {}`. Then lower the limit to 9 kilos, call
  `restarted()` as README.md advises, and run 500 rounds. Just three answers are left, and the tent
  is the best. It was found with 8 of the seeds 0 to 99, and as few with `:either_way`. A new colony
  found it in one round, with all 100. A restarted one always found it in 500 with `:together`,
  with the floor raised to 0.1, or with `:unpaired`, which README.md's example happens to use.
  New pieces fare alike: after those 100 rounds, add a 10-kilo item worth 200 and run 500 more, and
  just 22 of the 100 seeds pack it.
- **Offering just the most promising pieces can undo polishing.** README.md suggests both. On 200
  towns with the nearest 5 on offer, 59 or 60 of 60 uncrossed trips were dropped, on each of three
  maps. One search ended at 1,475, against 1,098 with every town on offer, though the other two lost
  nothing. With the nearest 10, over half were dropped. The run does report that count.
- **README.md's bag goes wrong if it's copied for other items.** List the stove twice, and it still
  prints `food and stove: 85`, though two stoves fit and are worth 90. Its rules take equal items for
  one. An item of 0 kilos and no value fails the run, with an appeal of NaN.
- **A 16-bit number modulo n isn't quite enough,** though README.md says that chances are in
  proportion "with a generator of 16 bits or more". With appeals of 1 and 9,999, the first offer got
  426 of 2,000,000 ants, where it should get about 200. It got 325 with 17 bits, and 210 with 20.
  README.md also asks for equally likely numbers, which these aren't.

### What I tried
All of it was from callers in projects of their own.
- **Old saves.** JSON and bytes from five earlier versions, back to 3d9bb05, under all four pairings.
  All opened unchanged, took new settings and ran on. A seed gives the same save as at f647313.
- **Other saves.** A colony with its generator, in a user's record, resumed exactly. These other
  kinds of piece read back: `()`, empty records, records with defaults, arrays, u64s, Moments and
  Frozen texts. Recursive pieces read back as JSON, or were refused on writing as too deep.
- **Known answers,** with ten seeds and 200 rounds each. Sixty towns on a circle, and 20 queens, were
  solved every time. A planted team of 20 among 100 was found 10 times with `:unpaired` and 9 with
  `:in_order`. With `:together` it was found twice, and no more often in 1,000 rounds. Raising the
  floor, as README.md advises, cured that: at 0.03, all ten found it in 1,000 rounds.
- **Time, changing one thing at once.** Answers of 100,000 pieces, 5 million offers in a step, 100,000
  rounds, 10,000 lessons, 400-byte pieces, Int pieces with up to 44 low bits of zero, and 500,000 ants
  with polishing counts from 1 to the largest Int, with and without ties. None took over 5 s. Floors
  of 1e-155 and below made rounds about seven times slower.
- **Use in a larger program.** A colony inside a `cost` and inside a polisher, four searches as tasks
  at once, and `Random.below` as the source. A user's `stet release` and `stet prove deps` pass.
- **Odd input.** Five classic linear generators gave the right chances, as did an appeal of -0. The
  demo's rules were right with one to three stops, and with 30 stops at one or four places.
