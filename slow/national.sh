#!/bin/sh
# A million candidates and 200 questions, which takes about three minutes. It needs PROGRAM and
# PORT, and DATABASE_URL for an empty database.
set -e
"$(dirname "$0")/../test/cohort.py" 1000000 200
