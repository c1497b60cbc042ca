// The design that's on the page, and the ways to change it.
import ./rules/design { Design }
import ./rules/piece { Posture }
import ./rules/starters { Starter }

pub var current: Design = Starter.family.design()
pub var posture = Posture.reclined

pub live sofa = @current.sofa

pub fn start_from(starter: Starter) { @current = starter.design() }
