#!/bin/sh
# Times the suggestions of the built program, $PROGRAM, when too few untested paths are one decision
# from tested ones, so that search_farther has to find the rest. Two shapes in rules.sh time that
# search too, and are marked there. It runs in an empty folder.
set -eu
. "$(dirname "$0")/suggestions_helpers.sh"

# This needs a few seconds at most, but would need minutes if its time grew with the tested paths
# times the suggestions.
seconds=20
draw_function 20 if; draw_traces 5000
expect_suggestions farther 'a long list of suggestions' 100000

[ -z "$has_failed" ]
