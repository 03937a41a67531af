// What the reader has done so far, and what's on the stage.
import ./experiment { Experiment }
import ./saltby
import ./web { Site }

pub var run = Experiment(saltby.plain)
pub var guess: Site? = none

pub fn choose(site: Site) { @guess = site }
