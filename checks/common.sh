# Shared by the scripts in test/ that run this folder's programs.
set -eu

work=$(mktemp -d)
trap 'rm -rf "$work"' EXIT

# Usage: build PROGRAM
build() {
  stet build "checks/$1.stet" -o "$work/check"
}

# Usage: all_within SECONDS [JOB...]
# Runs the jobs under one limit, or all of the named ones if none is given.
# The limit is on processor time, so that a busy machine doesn't fail it.
all_within() (
  ulimit -t "$1"
  shift
  "$work/check" "$@"
)

# Usage: each_within SECONDS JOB...
# Gives each job a limit of its own.
each_within() {
  seconds=$1
  shift
  for job in "$@"; do all_within "$seconds" "$job"; done
}
