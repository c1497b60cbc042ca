// Which design is on the page, and which is saved in the browser.
import ./code
import ./design { Design }
import ./starters { Starter }

// One step of Undo. `design` is on the page, and `kept` is saved. Outside a trial, they differ only
// for a link's design that hasn't been changed yet.
pub type Step {
  pub readonly design: Design,
  pub readonly kept: Design,
  pub readonly is_trial: Bool,
}
  // Anything that's shown in place of the user's own design is a trial.
  claim if is_own(@kept) and @design != @kept { @is_trial }

const starter_codes: List<Text> = Starter.all.map(starter => code.write(starter.design()))

// Whether a saved design is the user's own. It goes by the code, since that leaves out where a sofa
// stands on the floor.
fn is_own(kept: Design) -> Bool { not starter_codes.has(code.write(kept)) }

pub fn Step.keeping(design: Design) -> Step { Step { design, kept: design, is_trial: false } }

pub fn Step.is_saved(self) -> Bool { not @is_trial and @design == @kept }

// A change would replace the user's own design.
pub fn Step.shows_own(self) -> Bool {
  claim result == (is_own(@kept) and not @is_trial)

  @is_saved() and is_own(@design)
}

pub fn Step.showing_link(self, design: Design) -> Step {
  claim result.design == design and result.kept == @kept
  claim result.is_trial == (is_own(@kept) and design != @kept)

  Step { design, kept: @kept, is_trial: is_own(@kept) and design != @kept }
}

pub fn Step.changed_to(self, design: Design) -> Step {
  claim result.design == design and result.is_trial == @is_trial
  claim result.kept == if @is_trial { @kept } else { design }

  // The harm would be to lose the user's own design by changing some other.
  claim if is_own(@kept) and @design != @kept { result.kept == @kept }

  if @is_trial { Step { ..self, design } } else { Step.keeping(design) }
}

// Another tab has saved `theirs`. A trial goes on, and a link's design becomes one if it has to.
pub fn Step.following(self, theirs: Design) -> Step {
  claim result.kept == theirs and result.design == if @is_saved() { theirs } else { @design }
  claim if @is_trial { result.is_trial }

  if @is_trial { return Step { ..self, kept: theirs } }
  Step.keeping(theirs).showing_link(if @is_saved() { theirs } else { @design })
}
