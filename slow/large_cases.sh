#!/bin/sh
# Runs some of the scripts in test/ on libraries that are too large for the gate.
set -ex
cd "$(dirname "$0")/.."
OWNERS=25000 MAX_SECONDS=30 stet test --scripts --only relinking
COMMON_SETS=10 OTHER_STUDIES=30000 MAX_SECONDS=30 stet test --scripts --only relinking
COMMON_SETS=10 OTHER_STUDIES=110000 stet test --scripts --only relinking
SETS=100 DRAFTS=90000 stet test --scripts --only many_drafts
SETS=1 DRAFTS=1200000 stet test --scripts --only many_drafts
