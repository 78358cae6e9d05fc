// Every program in bench/ and checks/ runs the jobs that its arguments name, or all of its named
// jobs if it's given none.

pub fn run_jobs<Job: Shown, E>(jobs: [Job], run: fn(Job) fails E) fails E {
  for name in chosen_names(jobs) {
    Console.print(name)
    run(job_named(name, jobs))
  }
}

// An argument may also be a number, which is the seed of a job that's drawn at random.
pub fn run_jobs_or_seeds<Job: Shown, E>(
  jobs: [Job],
  run: fn(Job) fails E,
  run_drawn: fn(Int) fails E,
) fails E {
  for name in chosen_names(jobs) {
    Console.print(name)
    if name.to_int() is some(seed) { run_drawn(seed) } else { run(job_named(name, jobs)) }
  }
}

fn chosen_names<Job: Shown>(jobs: [Job]) -> List<Text> {
  given = Env.args().map(arg => "{arg}")
  if given.is_empty() { jobs.map(job => "{job}") } else { given }
}

fn job_named<Job: Shown>(name: Str, jobs: [Job]) -> read Job {
  jobs.first_where(job => "{job}" == name) else panic("there's no such job")
}
