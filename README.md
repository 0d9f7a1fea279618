# ant_colony
This Stet package searches for a cheap answer to your problem, by ant colony optimization. It suits problems where a valid answer is easy to build piece by piece, and hard to alter without breaking it, such as routes, schedules, packings and teams.

You say which pieces are allowed next, how appealing each looks, and what a finished answer costs. Each round builds many answers, strengthens the choices in the best one, and lets the rest fade. You get the best answer, the learned strengths, and a state that you can save and resume. You can also suggest answers of your own, polish the ants', and change the settings as you go. It's a heuristic, so the best answer found may not be the best there is.

## A first search
Make a project and add the package to it, where DIR is this folder:

```sh
stet new bag tool empty
cd bag
stet add DIR me/ant_colony
```
This program packs the most valuable bag that weighs 10 kilos at most. Save it as src/main.stet, and run it with `stet run src/main.stet`.

```stet
import random
import me/ant_colony { Colony, Offer, Rules, Settings }

data Item { name: Text, kilos: Int, value: Int }
data Packing { items: List<Item>, max_kilos: Int, fee: Int = 0 }

// A piece is an item's position in the list, so that items that are alike can each be packed.
// A partial answer is the list of those that are packed.
Packing is Rules<Int> {
  fn start(self) -> List<Int> { [] }

  fn offers(self, bag: List<Int>) -> List<Offer<Int>> {
    room = @max_kilos - bag.sum(at => @items[at].kilos)
    var offers = List<Offer<Int>>()
    for at, item in @items {
      if item.kilos > room or bag.has(at) { continue }

      // The appeal is the value for each kilo. The `max` keeps it from being 0 / 0.
      offers.push(Offer { piece: at, appeal: F64(item.value) / F64(max(item.kilos, 1)) })
    }

    offers
  }

  fn add(self, edit bag: List<Int>, at: Int) { bag.push(at) }

  // Lower is better, so a value counts as a negative cost.
  fn cost(self, bag: List<Int>) -> F64? { -@worth(bag) }
}

fn Packing.worth(self, bag: [Int]) -> F64 { bag.sum(at => F64(@items[at].value)) - F64(@fee) }

fn Packing.describe(self, bag: [Int]) -> Text {
  "{bag.map(at => @items[at].name).sorted().join(" and ")}: {@worth(bag)}"
}

// Searches for 50 rounds. The order of a bag's items doesn't matter, so no pairings are learned.
fn pack(packing: Packing) -> Colony<Int> {
  var rng = random.new(1), colony = Colony<Int>.new(Settings { pairing: :unpaired })
  colony.run(packing, 50, n => rng.below(n))
  colony
}

fn main() {
  packing = Packing {
    items: [
      Item { name: "tent", kilos: 6, value: 60 },
      Item { name: "stove", kilos: 5, value: 45 },
      Item { name: "food", kilos: 5, value: 40 },
    ],
    max_kilos: 10,
  }

  if pack(packing).best is some(best) { Console.print(packing.describe(best.pieces)) }
}
```
It prints `food and stove: 85`. Your own items can have any weights and values from 0 up, and each one that's listed is packed once at most.

For a larger example, run `stet run demo/main.stet` in this folder. It plans a round trip, shows its progress, saves and resumes the search, and prints what was learned.

## Your rules
| Member | What it does |
|-|-|
| `start()` | Returns an empty partial answer, of any type that you like. |
| `offers(partial)` | Lists the pieces that are allowed next, each with an appeal from 0 to infinity. An empty list ends the answer, and it's the only thing that does, so your offers have to run out. |
| `add(edit partial, piece)` | Adds the piece that was chosen. |
| `cost(partial)` | Returns the finished answer's cost, or none if it's a dead end. It has to be repeatable, and give exactly the same number each time for the same answer. It may fail with an error of your own. |

A piece can be anything that can be a Map's key. Equal pieces count as the same one, and share their strengths. To learn where a piece belongs, put the place in it, as in `(slot, job)`. To let an answer stop early, offer a piece that means "stop".

An answer's length has no limit. So rules that can go round in circles must count their steps in the partial answer, and call too many a dead end: offer nothing more, and give no cost. Otherwise a round may never end.

An offer's chance is in proportion to its appeal, times its piece's strength, times the strength of its pairing with what came before. To make appeals count for more, square them. An offer with no appeal is a last resort, with about one chance in four billion against the favorite.

## The colony
| Name | What it does |
|-|-|
| `run(rules, rounds, random_below)` | Runs more rounds. `random_below(n)` gives any number from 0 to n - 1, each equally likely. |
| `run_round(rules, random_below)` | Runs one round, and returns its `best` answer and its count of `dead_ends`. |
| `suggest(rules, pieces, lessons)` | Checks an answer of yours, keeps it if it's the cheapest so far, and learns from it (see Suggesting). |
| `run_polished(rules, rounds, random_below, count, polisher)` | Runs more rounds with a polisher (see Polishing), and returns how many polished answers were dropped. |
| `run_polished_round(rules, random_below, count, polisher)` | Runs one such round. Beside `best` and `dead_ends`, it returns `is_polished`, which says whether `best` came from the polisher, and `dropped`, which has a `BadAnswer` for each answer that was dropped, in order. |
| `change_settings(ants, rate, floor, ceiling)` | Changes the settings that you name, and keeps the others (see Changing settings). |
| `restarted()` | Returns a new colony with the same settings and strengths, no best, and 0 rounds. The old one is unchanged (see Going on). |
| `best` | The cheapest answer so far, with its `pieces` and `cost`, or none. Of answers that cost the same, the first one found is kept. |
| `rounds` | How many rounds have been run. |
| `strengths.settings` | The settings that the colony has now. |
| `strengths.get(choice)` | The strength of `:piece(a)`, `:pairing(a, b)` or `:first(a)`. |
| `strengths.learned` | A Map of the choices that have strengths of their own. All others have `strengths.baseline`. It can also hold choices that are level with the baseline, as after a change of limits. |

To resume, call `run` again.

Your generator is never asked for an n above 65,536, so a 31-bit or 32-bit number modulo n will do. **A generator as small as 16 bits skews the chances, and the package can't detect that.** With a 16-bit number modulo n, an appeal of 1 against 9,999 got 426 of 2,000,000 ants, where 200 were due.

A round fails with `BadRules` if an appeal is negative or NaN or a cost isn't finite, and with `BadRandomNumber` if a random number is out of range. It also fails with `BadRules` if your rules disagree with the best answer (see below).

| Setting | Default | What it does |
|-|-|-|
| `ants` | 20 | How many answers a round tries to build. |
| `rate` | 0.1 | How fast strengths move, above 0 and up to 1. A lower rate searches longer before it settles. |
| `floor`, `ceiling` | 0.003, 1 | The limits on a strength, which starts halfway between them. Raise the floor if the search settles too soon. A large problem may want a lower floor (see Changing settings). |
| `pairing` | `:in_order` | What counts as a pairing: a piece and the next one (`:in_order`), the same in both directions (`:either_way`), any two pieces (`:together`), or nothing (`:unpaired`). |

Time goes with the number of offers, and with the number of strengths that have been learned. With every unvisited town on offer, a round of 20 ants took 3 ms for 100 towns, and 225 ms for 1,000. On a large problem, you can save time by offering just the most promising pieces, but that clashes with polishing (see Polishing).

`:together` learns a strength for every two different pieces in an answer, so it costs far more. Picking 500 pieces of 1,000 came to 740,000 strengths in six rounds, and 0.5 s a round. Giving 1,000 jobs to 1,000 slots took 0.3 s for the first round and 0.9 s for the second, with pieces of `(slot, job)`, and adds up to a million strengths a round. Choosing a piece can take as long as adding up its learned pairings. That can outweigh the offers in a long answer that keeps repeating hundreds of different pieces, with few on offer at a time.

A choice is forgotten once it has faded to the floor, so a long search doesn't keep growing. That takes up to 56 rounds with the defaults, and longer with a lower rate or floor.

## Saving
If your pieces can be written as JSON or bytes, so can a colony, as in `json.encode(colony)`. Save your generator too, if the resumed search has to match one that never stopped.

Read JSON with `decode_strict`, as in `json.decode_strict<Colony<Int>>(saved)`, which refuses a name that a colony doesn't have. A plain `json.decode` skips such a name, so it would take a misspelled `"best"` for no best at all. However it's read, a save that lacks any of its five settings, or its count of rounds, is refused.

In either format, damage that leaves a valid colony isn't noticed, such as a changed digit, a flipped bit, or a best answer that's gone altogether. Keep a checksum beside the save if that matters.

## Changing settings
Between rounds, `change_settings` changes any of `ants`, `rate`, `floor` and `ceiling`, up or down. Those that you don't name stay as they are, and the pairing can't be changed. Add this to the end of the bag's `main`:

```stet in-main
  var rng = random.new(2), colony = pack(packing)
  colony.change_settings(floor: 0.0001)
  colony.change_settings(ants: 100, rate: 0.2)
  colony.run(packing, 50, n => rng.below(n))

  settings = colony.strengths.settings
  Console.print("{colony.rounds} rounds, {settings.ants} ants, floor {settings.floor}")
```
It prints `100 rounds, 100 ants, floor 0.0001`.

A large problem may want a lower floor, since many offers at the floor add up to a large chance of straying. On 400 towns, 200 rounds without polishing gave trips about 9% shorter with a floor of 0.0001 than with the default.

- The colony keeps its best answer, its count of rounds, and every strength that's within the new limits.
- A strength that's outside them moves at once to the nearer limit, and changing back doesn't restore it. So a floor above every strength, or a ceiling below, erases what was learned.
- A change needs no rules and takes no random numbers. The new settings are saved with the colony, and a restarted colony has them.

A change that's out of range fails with `BadSettings`, and changes nothing, not even the good settings that were named with it. You get the first of these that applies:

| `BadSettings` | What's allowed |
|-|-|
| `:ants(value)` | 1 or more. |
| `:rate(value)` | Above 0, and up to 1. |
| `:floor(value)` | Finite, and above 0. |
| `:ceiling(value)` | Finite, and above 0. |
| `:floor_above_ceiling(floor, ceiling)` | A floor that's at most the ceiling. To move one past the other, name both in one call. |

Add this to the end of the bag's `main`:

```stet in-main
  var colony = pack(packing)
  colony.change_settings(ceiling: 0.001) catch problem { Console.print("{problem}") }
```
It prints `floor must be at most ceiling, but floor is 0.003 and ceiling is 0.001`.

## Suggesting
Between rounds, `suggest(rules, pieces, lessons)` gives the colony an answer of your own. Your rules give its cost. It becomes the best if it's cheaper, or if there's none, and a tie keeps the old one. You get its `cost` and `is_new_best`.

Each lesson moves every strength just as a round would whose best was this answer, even if the colony knows a cheaper one. With 0 lessons, nothing is learned. Time goes with the number of lessons. Suggesting takes no random numbers, and counts no round.

The colony first checks its own best, as a round does, and may fail with `BadRules.stale_best`. Then it checks your pieces. An offer with no appeal counts as offered. If your rules don't allow them, it fails with a `BadAnswer`:

| `BadAnswer` | What's wrong |
|-|-|
| `:not_offered(step)` | The piece at this step isn't on offer. The first step is 1. |
| `:unfinished` | Something is still on offer after the last piece. |
| `:dead_end` | The answer is a dead end. |

A cost that isn't finite is `BadRules.cost`, and if your `cost` fails, you get its error. A suggestion that fails changes nothing.

## Polishing
A polisher is your own way to improve an answer, such as uncrossing a trip's roads. It gets an answer, with its `pieces` and `cost`, and returns a list of pieces to try, or none. Add this to the end of the bag's `main`:

```stet in-main
  // This colony has one ant, which packs the tent with this seed.
  var rng = random.new(2), colony = Colony<Int>.new(Settings { ants: 1, pairing: :unpaired })

  // The count is 3, and the polisher tries packing whatever was left behind.
  round = colony.run_polished_round(packing, n => rng.below(n), 3, answer => {
    List.filled_by(packing.items.size, at => at).filter(at => not answer.pieces.has(at))
  })

  if round.best is some(best) { Console.print("{-best.cost}, polished: {round.is_polished}") }

  // This one adds a tent, which never fits.
  tent = 0
  dropped = colony.run_polished(packing, 4, n => rng.below(n), 3, answer => answer.pieces + [tent])
  Console.print("{dropped} dropped")
```
It prints `85, polished: true`, and then `4 dropped`.

- Once all of a round's ants have finished, `count` of their cheapest answers go to the polisher, or all if there are fewer. The count is 1 or more. The cheapest goes first, and ties go in the order that they were built. Dead ends never go.
- An answer with the same pieces, in the same order, as an earlier one of that round is skipped, and doesn't use up the count.
- What comes back is checked as a suggestion's pieces are, which is at most one more ant's work. If your rules don't allow it, it's dropped and the round goes on. It isn't counted in `dead_ends`.
- The round's best is the cheapest of the ants' answers and the allowed polished ones. An ant's wins a tie, and then the one that was polished first. The round learns from that answer, once.
- If your polisher or your `cost` fails, or a cost isn't finite, the round fails and changes nothing.

**Polishing clashes with offering just the most promising pieces.** A polished answer is dropped if any of its pieces isn't on offer at its step, however good it is. On 200 towns with the nearest 5 on offer, 59 or 60 of 60 uncrossed trips were dropped. So if you polish, offer every piece that your polisher may use, and watch the count of dropped answers.

The polisher isn't saved, so pass it again when you resume. If it needs random numbers, give it a generator of its own. A round holds at most twice `count` answers for it, however many ants there are.

## When your rules change
Each round or suggestion first builds the best answer again, if there is one, which is at most one more ant's work and takes no random numbers. Your rules agree with it if each piece is on offer at its step, nothing is on offer after the last, and the cost is exactly the same. Appeals may differ. If they disagree, it changes nothing, and fails with `BadRules.stale_best(how)`:

| `how` | What disagrees |
|-|-|
| `:not_offered(step)` | The piece at this step isn't on offer. The first step is 1. |
| `:unfinished` | Something is still on offer after the last piece. |
| `:dead_end` | The answer is now a dead end. |
| `:cost_changed(was, now)` | It has another cost. |

So a cost that's noisy, such as a timing, is refused even if your rules haven't changed. Running 0 rounds checks nothing. Add this to the end of the bag's `main`:

```stet in-main
  var rng = random.new(2), colony = pack(packing)
  lighter = Packing { ..packing, max_kilos: 9 }
  colony.run(lighter, 1, n => rng.below(n)) catch ant_colony.BadRules.stale_best(how) {
    Console.print("The old best won't do: {how}")
  }
```
It prints `The old best won't do: its piece at step 2 isn't offered`.

### Going on
**Whenever your rules change, restart the colony, and raise its floor to a tenth of its ceiling,** if it's lower than that. Do it under any pairing, and even if no round is refused, as when there's just a new piece. `restarted()` keeps every strength, and the higher floor gives faded choices a fair chance again.

**On a large problem, that floor makes answers much worse, so lower it again** once the search has had some rounds to look around. On 400 towns, 100 rounds after a restart gave trips of about 40,000 with the floor left at 0.1, and 20,000 at the default.

The bag is small, so it can keep the higher floor. Add this function to the bag's file:

```stet
// Goes on searching under rules that have changed.
fn go_on(edit colony: Colony<Int>, changed: Packing, edit rng: random.Rng) {
  colony = colony.restarted()
  colony.change_settings(floor: colony.strengths.settings.ceiling / 10.0)
  colony.run(changed, 500, n => rng.below(n))
}
```
Then add this to the end of its `main`:

```stet in-main
  // This colony has the default settings, and settles on the food and the stove.
  var rng = random.new(2), colony = Colony<Int>.new()
  colony.run(packing, 100, n => rng.below(n))

  smaller = Packing { ..packing, max_kilos: 9 }
  go_on(edit colony, smaller, edit rng)
  if colony.best is some(best) { Console.print(smaller.describe(best.pieces)) }
```
It prints `tent: 60`. With the floor left as it was, only 8 seeds in 100 find the tent.

There's a limit to this. A settled colony hardly tries new pieces, or those that it has learned to avoid. A higher floor helps, but it still leans toward its old answer, so a new colony may do better.

To carry the old best over, suggest its pieces to the restarted colony. If the new rules allow it, it's the best again, at its new cost. Add this to the end of the bag's `main`:

```stet in-main
  var rng = random.new(2), colony = pack(packing)
  dearer = Packing { ..packing, fee: 1 }
  old_best = colony.best
  colony = colony.restarted()
  colony.change_settings(floor: colony.strengths.settings.ceiling / 10.0)
  if old_best is some(answer) {
    _ = colony.suggest(dearer, answer.pieces, 0) catch ant_colony.BadAnswer(why) {
      Console.print("Going on without it: {why}")
    }
  }

  if colony.best is some(best) { Console.print("Carried over: {-best.cost}") }
  colony.run(dearer, 10, n => rng.below(n))
```
It prints `Carried over: 84`.

## What's proved and what's only tested
### Proved
- **Answers.** Any answer that's kept or learned from has only pieces that your rules offered, each at its step. It's finished, it isn't a dead end, and it has the cost that your rules give it.
- **The best answer.** Its cost never rises, and a tie doesn't replace it. After a round or a suggestion succeeds, the rules that you gave it allow the best answer, at its cost.
- **Choices.** Every offer can be chosen, whatever has been learned.† Your generator is never asked for an n above 65,536.†
- **Strengths.** They stay between the floor and the ceiling. In a round or a lesson, each choice in the answer gains `rate` of its distance to the ceiling, and every other loses `rate` of its strength, down to the floor. So a dead end earns nothing.
- **Rounds.** A round runs all of its ants, and its best is the cheapest of their answers and of the allowed polished ones that reach it. A suggestion is accepted just when your rules allow it and agree with the old best.
- **Failures.** A round, a suggestion or a change of settings that fails changes nothing, and a run keeps its earlier rounds. A run only fails on a number that's out of range, a stale best, or a failure of your own.†
- **Settings.** A change never panics, and is accepted just when the settings that result are in range. It alters just the settings that you name, and the strengths that are outside the new limits.
- **Saves and restarts.** A saved colony reads back as it was, in either format.† A restarted one has the same settings and strengths.†

The proofs cover any finite problem whose pieces are Ints. Those without a † also cover one sample kind of record, and other kinds of piece run the same code with no proof of their own. They assume that your rules give the same result each time they're asked, and that your code runs no colony inside a round. They don't rule out an ant that never stops, or a panic anywhere but in a change of settings. `stet prove --list-claims` gives every claim exactly.

### Only tested
- **Chances.** They're in proportion to appeals and strengths, given evenly spread random numbers.
- **Learning.** It beats guessing on sample problems. Strengths start halfway, and faded choices are forgotten.
- **Your code's calls.** Your polisher gets the right answers, once each and in order, and what it returns reaches the round. Your rules are only asked to add a piece that they've just offered, though that's proved for a suggestion and the rounds just after it.†
- **Ties and refusals.** The first answer wins a tie within a round. A stale best, a refused change and a dropped answer each say what's wrong.
- **Repeating a search.** A seed finds the same answers each time, and a resumed search goes on exactly as an unbroken one would. A polisher that never beats the ants leaves the very same save.
- **Damaged saves.** A save whose settings or strengths are out of range is refused, and so is JSON that has lost any of a colony's own members but `best`.
- **Time.** On sample problems, a round's time goes with its offers and its strengths, under every pairing.
- **This page.** Its examples print what's shown, and the first finds the best bag among a few items. After each of six changes to the bag, `go_on` finds the best one with at least 95 seeds of 100. The other figures were measured by hand.

### Checked as it runs
Appeals, costs and random numbers are checked as they're used. A save's settings and strengths are checked as it's read, but its best answer isn't checked until the next round or suggestion. Making `Settings` that are out of range panics, and so do a polishing count below 1 and a negative number of lessons.

## Working on the package
Run `stet test` as you work. Before you finish, run `stet prove --thorough`, and then `stet test --thorough --scripts`.

| Where | What's there |
|-|-|
| ant_colony.stet | It has all that users can call. The other modules beside it are private. |
| NAME.tests | These test the insides of NAME.stet. |
| tests/ | These test the package as a user calls it, with a file for each topic, such as saving or polishing. The rules and helpers that they share are in tests/helpers/. |
| test/ | These are scripts, which `stet test --scripts` runs outside the tests' sandbox. They check what a test can't: real time, and this page's examples in a project of their own. |
| demo/ | It has the round trip and this page's bag, each with its tests. |
| promises.stet, proved.stet, proofs/ | These are only there for proofs, and none of their code runs. proofs/found/ holds the proofs that `stet prove` has saved. |
| NOTES.md | It lists the rules that must always hold, and the fine points that this page leaves out. |
