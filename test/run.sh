#!/bin/sh
# Tests the output and exit codes of the built program, $PROGRAM. It runs in an empty folder.
set -e
project="$(dirname "$0")/.."
examples="$project/examples"

# Runs a command, saves what it prints in the files out and err, and checks its exit code.
expect_exit() {
  expected_code=$1
  shift
  code=0
  "$@" > out 2> err || code=$?
  if [ "$code" != "$expected_code" ]; then
    echo "$*: expected exit code $expected_code, but got $code: $(cat err)"
    exit 1
  fi
}

expect_exit 0 "$PROGRAM" "$examples/bakery.json"
diff "$examples/bakery.txt" out

# Prints the inside of README.md's code block in this language.
readme_block() {
  sed -n "/^\`\`\`$1\$/,/^\`\`\`\$/p" "$project/README.md" | sed '/^```/d'
}

readme_block json > estate.json
expect_exit 0 "$PROGRAM" estate.json
readme_block text | diff - out

echo '{"company": "Co", "ranking": ["wages"]}' > bad.json
expect_exit 1 "$PROGRAM" bad.json
grep -qF 'has to include the class "ordinary"' err

expect_exit 2 "$PROGRAM" missing
grep -qF 'no such file or folder' err

# Every write to /dev/full fails as it would on a full disk.
expect_exit 3 sh -c '"$0" "$1" > /dev/full' "$PROGRAM" "$examples/bakery.json"
grep -qF 'the output is incomplete' err
