#!/bin/sh
# Fills the memory with planes of more sizes, and approves a full project beside them.
# Like test/memory.py, it needs PROGRAM and PORT, and an empty folder to run in.
set -e
"$(dirname "$0")/../test/memory.py" --thorough
