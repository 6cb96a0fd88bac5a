#!/bin/sh
# A million candidates, 200 questions and 100 booklets, which takes about four minutes. It needs
# PROGRAM and PORT, and DATABASE_URL for an empty database.
set -e
"$(dirname "$0")/../test/cohort.py" 1000000 200 100
