// Which design is on the page, and which is saved in the browser.
import ./code
import ./design { Design }
import ./starters { Starter }

// One step of Undo. `design` is on the page, and `kept` is saved. Outside a trial, they differ only
// for a link's design that hasn't been changed yet. `drops_spare_arms` says that the step was an
// edit that left the sofa unable to have them.
pub type Step {
  pub readonly design: Design,
  pub readonly kept: Design,
  pub readonly is_trial: Bool,
  pub readonly drops_spare_arms: Bool = false,
}
  // Anything that's shown in place of the user's own design is a trial.
  claim if is_own(@kept) and @design != @kept { @is_trial }

const starter_codes: List<Text> = Starter.all.map(starter => code.write(starter.design()))

// Whether a saved design is the user's own. It goes by the code, since that leaves out where a sofa
// stands on the floor. No starter has a room.
fn is_own(kept: Design) -> Bool { not starter_codes.has(code.write(kept)) }

pub fn Step.keeping(design: Design) -> Step { Step { design, kept: design, is_trial: false } }

pub fn Step.is_saved(self) -> Bool { not @is_trial and @design == @kept }

// A starter would replace the user's own sofa. Their room doesn't count, since it would stay.
pub fn Step.shows_own(self) -> Bool {
  claim result == (is_own(@kept) and is_own(@kept.with_room(none)) and not @is_trial)

  @is_saved() and is_own(@design) and is_own(@design.with_room(none))
}

pub fn Step.shows_other_room(self) -> Bool { @design.room != @kept.room }

pub fn Step.showing_link(self, linked: Design) -> Step {
  claim result.design.with_room(linked.room) == linked and result.kept == @kept
  claim result.design.room == if linked.room is none { @kept.room } else { linked.room }
  claim result.is_trial == (is_own(@kept) and result.design != @kept)

  design = linked.visiting(@kept)
  Step { design, kept: @kept, is_trial: is_own(@kept) and design != @kept }
}

pub fn Step.changed_to(self, design: Design) -> Step {
  claim result.design == design and result.is_trial == @is_trial
  claim result.kept == if @is_trial { @kept } else { design }

  // The harm would be to lose the user's own design by changing some other.
  claim if is_own(@kept) and @design != @kept { result.kept == @kept }

  if @is_trial { Step { design, kept: @kept, is_trial: true } } else { Step.keeping(design) }
}

pub fn Step.edited_to(self, design: Design) -> Step {
  claim result.drops_spare_arms == (@design.has_spare_arms and not design.has_spare_arms)
  claim Step { ..result, drops_spare_arms: false } == @changed_to(design)

  Step {
    ..@changed_to(design),
    drops_spare_arms: @design.has_spare_arms and not design.has_spare_arms,
  }
}

// Another tab has saved `theirs`. A trial goes on, and a link's design becomes one if it has to.
pub fn Step.following(self, theirs: Design) -> Step {
  claim result.kept == theirs
    and result.design == if @is_saved() { theirs } else { @design.visiting(theirs) }
  claim if @is_trial { result.is_trial }

  if @is_trial {
    return Step { design: @design.visiting(theirs), kept: theirs, is_trial: true }
  }

  Step.keeping(theirs).showing_link(if @is_saved() { theirs } else { @design })
}
