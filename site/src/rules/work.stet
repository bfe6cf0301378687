// How long a job really takes. A real scheduler can't know that, so the number is private, and
// claims say who may call for it.
import ./minutes { Minute }

pub type Work { length: Minute }

pub fn Work.new(length: Minute) -> Work { Work { length } }

pub fn Work.minutes(self) -> Minute { @length }
