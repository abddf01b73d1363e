// Color only adds to what the words already say, so the screen also works without it.
import extra/tui { Style }
import ./roster { Outcome }

pub const plain = Style {}
pub const strong = Style { bold: true }
pub const muted = Style { dim: true }
pub const chosen = Style { reverse: true }
pub const followed = Style { color: :cyan, bold: true }
pub const good = Style { color: :green }
pub const bad = Style { color: :red }
pub const notable = Style { color: :yellow }

pub fn of_outcome(outcome: Outcome) -> Style {
  match outcome {
    :placed => good
    :refused(_) => bad
    :displaced(_, _) => notable
  }
}
