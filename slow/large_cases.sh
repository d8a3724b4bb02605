#!/bin/sh
# Runs some of the scripts in test/ on libraries that are too large for the gate, each in a new
# database. It takes a quarter of an hour or more.
set -eu
top=$(cd "$(dirname "$0")/.." && pwd)
scratch=$(mktemp -d)
trap 'rm -rf "$scratch"' EXIT
(cd "$top" && stet build)
export PROGRAM="$top/tmp/main" PORT=18080 URL=http://127.0.0.1:18080
unset DATABASE_URL

run() {
  script=$1
  shift
  echo "$script with $*"
  cd "$(mktemp -d "$scratch/case.XXXXXX")"
  env "$@" "$top/kit/bin/with-database" "$top/test/$script"
}

run relinking.py OWNERS=25000 MAX_SECONDS=30
run relinking.py COMMON_SETS=10 OTHER_STUDIES=30000 MAX_SECONDS=30
run relinking.py COMMON_SETS=10 OTHER_STUDIES=110000
run many_drafts.py SETS=100 DRAFTS=90000
run many_drafts.py SETS=1 DRAFTS=1200000
run crowded_reads.py CROWD=40000
run long_reads.py READS=200
run long_reads.py READS=200 RATES=widest

# Under valgrind the server is several times slower, and has in effect one core.
run long_reads.py READS=200 RATES=widest SLOWED_BY="valgrind -q --tool=none --fair-sched=yes"
