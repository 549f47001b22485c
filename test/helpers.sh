# What the scripts share. Each runs in an empty folder, with the built program's path in $PROGRAM.
set -eu

fail() {
  echo "$*"
  exit 1
}

# Takes an exit code and then the program's arguments. Saves what it prints in the files out and err.
expect_exit() {
  expected_code=$1
  shift
  code=0
  "$PROGRAM" "$@" > out 2> err || code=$?
  [ "$code" = "$expected_code" ] ||
    fail "$*: expected exit code $expected_code, but got $code: $(tail -n 1 out)$(head err)"
}

# Checks that the file $1 has a line that matches the pattern $2.
expect_match() {
  grep -q -- "$2" "$1" || fail "expected '$2' in $1, which begins: $(head "$1")"
}

# Checks the whole last line of out, where a * stands for any text.
expect_last_line() {
  case $(tail -n 1 out) in
    $1) ;;
    *) fail "expected '$1', but got '$(tail -n 1 out)'" ;;
  esac
}

# Checks that the report in out shows as many different faults as its last line counts.
expect_all_shown() {
  counted=$(tail -n 1 out | tr -d , | awk '{ print $(NF - 4), $(NF - 1) }')
  shown=$(awk -v RS= -F '\n' '
    seen[$0]++ { next }
    /^Short / { shorts++ }
    /^Net / { for (i = 1; i <= NF; i++) if ($i ~ /^  Bridge /) breaks++ }
    END { print shorts + 0, breaks + 0 }
  ' out)
  [ "$shown" = "$counted" ] || fail "the report counts shorts and breaks as $counted, but shows $shown"
}

# Takes a pattern for the message, and any flags, and checks that the file `board` gets no report.
expect_refusal() {
  message=$1
  shift
  expect_exit 2 "$@" board
  [ ! -s out ] || fail "a refused board got a report: $(tail -n 1 out)"
  expect_match err "$message"
}
