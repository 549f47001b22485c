#!/bin/sh
# Tries the built program's files, pipes and exit codes on a small board.
. "$(dirname "$0")/helpers.sh"

printf 'pad A top 0,0 2\npad B top 2,0 2\n' > in
expect_exit 4 in
expect_match out 'Group 1 (no net): A B'

echo 'net N A B' | expect_exit 0 in -
true | expect_exit 4 in -

expect_exit 2 missing
expect_match err 'no such file or folder'

expect_exit 0 --help
expect_match out usage
