#!/bin/sh
# Fills a project's quotas of planes and specimens, and times closing and approving it.
# Like test/largest.py, it needs PROGRAM and PORT, and an empty folder to run in.
set -e
"$(dirname "$0")/../test/largest.py" --whole-project
