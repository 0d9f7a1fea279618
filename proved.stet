// This file is only here for its proofs, and the package's users can't import it. Each function is
// named for the promise that it backs.
import bytes
import json
import ./ant_colony { BadAnswer, BadRules, Colony, PolishCount }
import ./promises { is_valid }
import ./proofs/any_search { AnyRules, AnyRun, next }
import ./rules { has_flaw }

// Generic code is proved for the types that the package gives it. So these two make any call at
// all, to have the package's own claims proved for any finite problem with each kind of piece.
pub fn claims_hold_for_ints(
  edit colony: Colony<Int>,
  rules: AnyRules<Int>,
  take call: AnyCall<Int>,
) {
  make_call(edit colony, rules, call)
}

pub fn claims_hold_for_records(
  edit colony: Colony<Record>,
  rules: AnyRules<Record>,
  take call: AnyCall<Record>,
) {
  make_call(edit colony, rules, call)
}

pub data Record { name: Text, place: (Int, Int) }

pub type AnyCall<Piece> =
  // With its random numbers, and its polisher's replies.
  | run(AnyRun, List<Int>, List<List<Piece>?>)
  | suggest(List<Piece>, Size)
  | change_settings(Int?, F64?, F64?, F64?)

fn make_call<Piece: Key + Copy + Owned>(
  edit colony: Colony<Piece>,
  rules: AnyRules<Piece>,
  take call: AnyCall<Piece>,
) {
  match edit call {
    :run(run, numbers, replies) =>
      run.make(edit colony, rules, _ => next(edit numbers), _ => next(edit replies))
    :suggest(pieces, lessons) => _ = colony.suggest(rules, pieces, lessons)
    :change_settings(ants, rate, floor, ceiling) =>
      a_change_never_panics(edit colony, ants, rate, floor, ceiling)
  }
}

// That's whatever has been learned, and whatever numbers are asked for.
fn a_change_never_panics<Piece: Key + Copy + Owned>(
  edit colony: Colony<Piece>,
  ants: Int?,
  rate: F64?,
  floor: F64?,
  ceiling: F64?,
) {
  claim never panics

  colony.change_settings(ants, rate, floor, ceiling)
}

// A stale best comes first, and otherwise a refusal says the first thing that's wrong.
pub fn a_refused_suggestion_names_its_flaw(
  edit colony: Colony<Int>,
  rules: AnyRules<Int>,
  pieces: [Int],
  lessons: Size,
) {
  claim if fails BadAnswer(flaw) {
    is_valid(rules, old colony.best) and has_flaw(rules, pieces, flaw)
  }

  claim if fails BadRules.stale_best(_) { not is_valid(rules, old colony.best) }

  _ = colony.suggest(rules, pieces, lessons)
}

// A run is never refused if its appeals, costs and random numbers are all in range, and the rules
// agree with any best answer that it starts with. That's whatever a polisher returns.
pub fn a_run_in_range_succeeds(
  edit colony: Colony<Int>,
  rules: AnyRules<Int>,
  run: AnyRun,
  edit numbers: List<Int>,
  edit replies: List<List<Int>>,
) {
  require every _, offers in rules.offered {
    every offer in offers { offer.appeal >= 0.0 }
  }

  require every _, cost in rules.costs { cost.is_finite() }
  require rules.uncostable.is_empty()

  claim if is_valid(rules, old colony.best) { succeeds }

  run.make(edit colony, rules, limit => (numbers.pop() else 0).floor_mod(limit), _ => replies.pop())
}

pub data AskedOutOfRange {}

// Whatever the rules offer, the source is only ever asked for an n from 1 to 65,536.
pub fn a_small_source_will_do(
  edit colony: Colony<Int>,
  rules: AnyRules<Int>,
  run: AnyRun,
  edit numbers: List<Int>,
  edit replies: List<List<Int>>,
) {
  claim never fails AskedOutOfRange {}

  run.make(
    edit colony,
    rules,
    limit => if 1 <= limit <= 65_536 { next(edit numbers) } else { fail AskedOutOfRange {} },
    _ => replies.pop(),
  )
}

// The rules are only asked to add a piece that's in the last list of offers that they gave. This
// covers a suggestion, and a round of each kind after one.
pub fn only_offered_pieces_are_added(
  edit colony: Colony<Int>,
  rules: AnyRules<Int>,
  pieces: [Int],
  edit numbers: List<Int>,
  count: PolishCount,
  edit replies: List<List<Int>>,
) {
  claim before AnyRules<Int>.add(_, _, piece) {
    last AnyRules<Int>.offers returned offers and offers.any(offer => offer.piece == piece)
  }

  _ = colony.suggest(rules, pieces, 1)
  _ = colony.run_round(rules, _ => next(edit numbers))
  _ = colony.run_polished_round(rules, _ => next(edit numbers), count, _ => replies.pop())
}

// A colony reads back just as it was saved, in either format.
pub proof fn a_save_reads_back(colony: Colony<Int>) {
  claim json.is_copy(json.try_decode<Colony<Int>>(json.encode(colony)), colony)
  claim json.is_copy(json.decode_strict<Colony<Int>>(json.encode(colony)) catch _ { none }, colony)
  claim bytes.is_copy(bytes.try_decode<Colony<Int>>(bytes.encode(colony)), colony)
}
