#!/bin/sh
# Runs test/refine.py on 5,200 cases, which takes about a minute. $PROGRAM is from `stet build`.
exec "$(dirname "$0")/../test/refine.py" 100
