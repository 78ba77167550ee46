// The crossing that the page is showing, and what the reader can do to it.
import ./rules/crossing { Crossing }

pub var crossing = Crossing()

pub fn run(seconds: F64) { @crossing.run(seconds) }
