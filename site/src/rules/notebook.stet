// The keeper's guesses at the clams' quirks. The biologist marks them each midnight.
import ./quirk { Quirk }

pub type Note {
  // A guess that's waiting to be marked.
  pub readonly guess: Quirk? = none,
  pub readonly ruled_out: List<Quirk>,
  pub readonly known: Quirk? = none,
}

pub fn Note.new() -> Note { Note { ruled_out: [] } }

// A guess of none rubs out the one that's there.
pub fn Note.pencil_in(edit self, guess: Quirk?) {
  claim @was_penciled(old self, guess)

  if @known is none { @guess = guess }
}

pub spec fn Note.was_penciled(self, before: Note, guess: Quirk?) -> Bool {
  self == (if before.known is none { Note { ..before, guess } } else { before })
}

pub fn Note.mark(edit self, truth: Quirk) {
  // The biologist confirms nothing but the truth, and never rules it out.
  claim @known == (if old @guess == truth { some(truth) } else { old @known })
  claim @ruled_out.has(truth) == (old @ruled_out).has(truth)
  claim @was_marked(old self, truth)

  guess = @guess.take() else return
  if guess == truth { @known = guess } else { @ruled_out.push(guess) }
}

// Whether the guess that was waiting has been confirmed if it's right, or ruled out if it's wrong.
pub spec fn Note.was_marked(self, before: Note, truth: Quirk) -> Bool {
  guess = before.guess else return self == before
  @guess is none
    and if guess == truth {
      @known == truth and @ruled_out == before.ruled_out
    } else {
      @known == before.known and @ruled_out == before.ruled_out + [guess]
    }
}

// A settled note has no guess waiting, so the biologist never marks it again.
pub spec fn Note.is_true_of(self, truth: Quirk) -> Bool {
  not @ruled_out.has(truth) and (@known is none or (@known == truth and @guess is none))
}
