// What a colony has learned: a strength for each choice that an answer can make.
import bytes { Bytes }
import json { Json }
import ./learning
import ./saved_settings { WholeSettings }
import ./settings { Pairing, Settings }

pub type Choice<Piece> =
  // The piece is somewhere in the answer.
  | piece(Piece)
  // The answer begins with the piece, which has nothing before it to pair with. This is only
  // learned where pairings are between neighbors.
  | first(Piece)
  // The second piece is paired with the first.
  | pairing(Piece, Piece)

// The choices aren't known in advance, and there can be far too many to list. But all those that
// were never reinforced have faded alike, so they share one strength.
pub type Strengths<Piece: Key + Copy + Owned> {
  pub readonly settings: WholeSettings,

  // The strength of every choice that isn't in `learned`.
  pub readonly baseline: F64,
  pub readonly learned: Map<Choice<Piece>, F64>,
}
  claim @settings.floor <= @baseline <= @settings.ceiling
  claim every _, strength in @learned { @baseline <= strength <= @settings.ceiling }

pub Strengths<Piece: Json> is Json
pub Strengths<Piece: Bytes<For>> is Bytes

internal fn Strengths.new(settings: Settings) -> Strengths<Piece> {
  Strengths { settings, baseline: learning.starting_strength(settings), learned: Map() }
}

pub fn Strengths.get(self, choice: Choice<Piece>) -> F64 {
  claim @settings.floor <= result <= @settings.ceiling

  @learned.get(choice) else @baseline
}

// A choice's strength as a share of the ceiling.
internal fn Strengths.scaled(self, choice: Choice<Piece>) -> F64 {
  @get(choice) / @settings.ceiling
}

// Takes on new settings. A strength that's outside their limits moves to the nearer one.
internal fn Strengths.change_settings(edit self, settings: Settings) {
  @settings = settings
  @baseline = @baseline.clamp(settings.floor, settings.ceiling)

  // Forgetting is left to `learn_from`. A learned strength may already equal the baseline, and
  // dropping it here would alter a colony whose settings hadn't changed.
  for _, edit strength in @learned { strength = strength.clamp(settings.floor, settings.ceiling) }
}

// Reinforces the choices that these pieces make, and fades all others.
internal fn Strengths.learn_from(edit self, pieces: [Piece]) {
  claim identical(@settings, old @settings)
  claim has_learned(old self, pieces, 1, self)

  chosen = choices_in(pieces, @settings.pairing)
  baseline = learning.faded(@settings, @baseline)
  var learned = Map<Choice<Piece>, F64>()

  // A choice that has faded to the baseline is forgotten, so a long search doesn't keep growing.
  for choice, strength in @learned {
    invariant every kept, now in learned { baseline <= now <= @get(kept) }
    invariant every other: Choice<Piece> {
      if _rest.has(other) {
        not learned.has(other)
      } else {
        (learned.get(other) else baseline) == learning.strength_after(@settings, @get(other), false)
      }
    }

    faded = learning.faded(@settings, strength)
    if faded > baseline { learned[choice] = faded }
  }

  for done, choice in chosen {
    invariant every _, now in learned { baseline <= now <= @settings.ceiling }
    invariant every other: Choice<Piece> {
      (learned.get(other) else baseline)
        == learning.strength_after(@settings, @get(other), chosen[..done].has(other))
    }

    learned[choice] = learning.reinforced(@settings, @get(choice))
  }

  @baseline = baseline
  @learned = learned
}

// Lists the choices that an answer makes. One that's made twice may be listed twice.
fn choices_in<Piece: Key + Copy + Owned>(pieces: [Piece], pairing: Pairing) -> List<Choice<Piece>> {
  claim every choice: Choice<Piece> { result.has(choice) == makes_choice(pieces, pairing, choice) }

  var choices = List<Choice<Piece>>(), seen = Set<Piece>()
  for at, piece in pieces {
    invariant every choice: Choice<Piece> {
      choices.has(choice) == any made in 0..at { is_made_at(made, pieces, pairing, choice) }
    }

    invariant every a: Piece {
      seen.has(a) == (pairing is :together and pieces[..at].has(a))
    }

    invariant every a in seen {
      every b in seen { a == b or choices.has(:pairing(a, b)) }
    }

    spec before = choices
    choices.push(:piece(piece))
    match pairing {
      :in_order => choices.push(choice_after(pieces[..at], piece))
      :either_way => {
        choices.push(choice_after(pieces[..at], piece))
        if at > 0 { choices.push(:pairing(piece, pieces[at - 1])) }
      }

      // A piece that comes again has already been paired with all the others that were seen.
      :together if seen.has(piece) => choices.push(:pairing(piece, piece))
      :together => {
        choices.append(pairings_with(piece, seen.keys()))
        seen.add(piece)
      }
      :unpaired => {}
    }

    prove every choice: Choice<Piece> {
      choices.has(choice) == (before.has(choice) or is_made_at(at, pieces, pairing, choice))
    }
  }

  choices
}

// Lists a piece's pairings with each of the others, in both orders.
fn pairings_with<Piece: Key + Copy>(piece: Piece, others: [Piece]) -> List<Choice<Piece>> {
  claim every choice: Choice<Piece> { result.has(choice) == joins(choice, piece, others) }

  var pairings = List<Choice<Piece>>()
  for other in others {
    pairings.push(:pairing(other, piece))
    pairings.push(:pairing(piece, other))
  }

  pairings
}

// The choice to put `piece` straight after those that have been chosen.
internal fn choice_after<Piece: Copy>(chosen: [Piece], piece: Piece) -> Choice<Piece> {
  if chosen.last() is some(previous) { :pairing(previous, piece) } else { :first(piece) }
}

// Whether each strength has moved by just what the settings say, in this many lessons or rounds
// whose best answer has these pieces.
pub spec fn has_learned<Piece: Key + Copy + Owned>(
  start: Strengths<Piece>,
  pieces: [Piece],
  lessons: Int,
  end: Strengths<Piece>,
) -> Bool {
  every choice: Choice<Piece> {
    is_made = makes_choice(pieces, start.settings.pairing, choice)
    end.get(choice)
      == learning.strength_after_rounds(start.settings, start.get(choice), is_made, lessons)
  }
}

// Whether an answer with these pieces makes this choice.
spec fn makes_choice<Piece: Key>(pieces: [Piece], pairing: Pairing, choice: Choice<Piece>) -> Bool {
  any at in 0..pieces.size { is_made_at(at, pieces, pairing, choice) }
}

// Whether the choice is made by adding the piece at this position.
spec fn is_made_at<Piece: Key>(
  at: Int,
  pieces: [Piece],
  pairing: Pairing,
  choice: Choice<Piece>,
) -> Bool {
  require 0 <= at < pieces.size

  match choice {
    :piece(piece) => pieces[at] == piece
    :first(piece) => pairing is :in_order | :either_way and at == 0 and pieces[0] == piece
    :pairing(a, b) => match pairing {
      :in_order => at > 0 and pieces[at - 1] == a and pieces[at] == b
      :either_way => at > 0 and joins(choice, pieces[at], [pieces[at - 1]])
      :together => joins(choice, pieces[at], pieces[..at])
      :unpaired => false
    }
  }
}

// Whether the choice pairs this piece with one of the others, in either order.
spec fn joins<Piece: Key>(choice: Choice<Piece>, piece: Piece, others: [Piece]) -> Bool {
  choice is :pairing(a, b) and ((a == piece and others.has(b)) or (b == piece and others.has(a)))
}
