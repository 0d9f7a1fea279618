// What a colony has learned: a strength for each choice that an answer can make.
import bytes { Bytes }
import json { Json }
import ./settings { Pairing, Settings }

pub type Choice<Piece> =
  // The piece is somewhere in the answer.
  | piece(Piece)
  // The answer begins with the piece, which has nothing before it to pair with. This is only
  // learned where pairings are between neighbors.
  | first(Piece)
  // The second piece is paired with the first.
  | pairing(Piece, Piece)

// The choices aren't known in advance, and there can be far too many to list. But all those that
// were never reinforced have faded alike, so they share one strength.
pub type Strengths<Piece: Key + Copy + Owned> {
  pub readonly settings: Settings,

  // The strength of every choice that isn't in `learned`.
  pub readonly baseline: F64,
  pub readonly learned: Map<Choice<Piece>, F64>,
}
  claim @settings.floor <= @baseline <= @settings.ceiling
  claim every _, strength in @learned { @baseline <= strength <= @settings.ceiling }

pub Strengths<Piece: Json> is Json
pub Strengths<Piece: Bytes<For>> is Bytes

internal fn Strengths.new(settings: Settings) -> Strengths<Piece> {
  Strengths { settings, baseline: settings.starting_strength(), learned: Map() }
}

pub fn Strengths.get(self, choice: Choice<Piece>) -> F64 {
  claim @settings.floor <= result <= @settings.ceiling

  @learned.get(choice) else @baseline
}

// A choice's strength as a share of the ceiling.
internal fn Strengths.scaled(self, choice: Choice<Piece>) -> F64 {
  @get(choice) / @settings.ceiling
}

// Reinforces the choices that these pieces make, and fades all others.
internal fn Strengths.learn_from(edit self, pieces: [Piece]) {
  chosen = choices_in(pieces, @settings.pairing)
  baseline = @settings.faded(@baseline)
  var learned = Map<Choice<Piece>, F64>()

  // A choice that has faded to the baseline is forgotten, so a long search doesn't keep growing.
  for choice, strength in @learned {
    faded = @settings.faded(strength)
    if faded > baseline { learned[choice] = faded }
  }

  for choice in chosen { learned[choice] = @settings.reinforced(@get(choice)) }

  @baseline = baseline
  @learned = learned
}

// Lists the choices that an answer makes. One that's made twice is listed twice.
fn choices_in<Piece: Copy>(pieces: [Piece], pairing: Pairing) -> List<Choice<Piece>> {
  var choices = List<Choice<Piece>>()
  for at, piece in pieces {
    choices.push(:piece(piece))
    match pairing {
      :in_order => choices.push(choice_after(pieces[..at], piece))
      :either_way => {
        choices.push(choice_after(pieces[..at], piece))
        if at > 0 { choices.push(:pairing(piece, pieces[at - 1])) }
      }
      :together => for earlier in pieces[..at] {
        choices.push(:pairing(earlier, piece))
        choices.push(:pairing(piece, earlier))
      }
      :unpaired => {}
    }
  }

  choices
}

// The choice to put `piece` straight after those that have been chosen.
internal fn choice_after<Piece: Copy>(chosen: [Piece], piece: Piece) -> Choice<Piece> {
  if chosen.last() is some(previous) { :pairing(previous, piece) } else { :first(piece) }
}
