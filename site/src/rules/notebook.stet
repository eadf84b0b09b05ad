// The keeper's guesses at the clams' quirks. The biologist marks them each midnight.
import ./quirk { Quirk }

pub type Note {
  // A guess that's waiting to be marked.
  pub readonly guess: Quirk? = none,
  pub readonly ruled_out: List<Quirk>,
  pub readonly known: Quirk? = none,
}

pub fn Note.new() -> Note { Note { ruled_out: [] } }

// A guess of none rubs out the one that's there.
pub fn Note.pencil_in(edit self, guess: Quirk?) {
  claim @known == old @known and @ruled_out == old @ruled_out

  if @known is none { @guess = guess }
}

pub fn Note.mark(edit self, truth: Quirk) {
  // The biologist confirms nothing but the truth, and never rules it out.
  claim @known == (if old @guess == truth { some(truth) } else { old @known })
  claim @ruled_out.has(truth) == (old @ruled_out).has(truth)

  guess = @guess.take() else return
  if guess == truth { @known = guess } else { @ruled_out.push(guess) }
}
