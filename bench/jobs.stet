// Helpers for the benchmarks that do one job a run, so that a script can limit each job's time.
import random

// Returns the program's argument.
pub fn job_name() -> Text {
  [name] = Env.args() else panic("name one job")
  "{name}"
}

// A job that's named by a number is drawn at random, with that seed.
pub fn job_rng() -> random.Rng {
  random.new(job_name().to_int() else panic("there's no such job"))
}
