// The reader's guess at the page that matters most.
import ../rules/web { Site }

pub var guess: Site? = none

// Once the reader has seen the answer, their guess stands.
pub var is_answer_out = false

internal fn make_guess(site: Site) {
  if not @is_answer_out { @guess = site }
}

internal fn close() { @is_answer_out = true }
