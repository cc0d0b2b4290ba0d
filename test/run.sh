#!/bin/sh
# Tests the output and exit codes of the built program, $PROGRAM. It runs in an empty folder.
set -eu

# Runs a command, saves what it prints in the files out and err, and checks its exit code.
expect_exit() {
  expected_code=$1
  shift
  code=0
  "$@" > out 2> err || code=$?
  if [ "$code" != "$expected_code" ]; then
    echo "$*: expected exit code $expected_code, but got $code: $(cat err)"
    exit 1
  fi
}

expect_line() {
  grep -qxF -- "$2" "$1" || { echo "expected '$2' in $1, but got: $(cat "$1")"; exit 1; }
}

printf 'buses 2\nstop A 500 40 2 6 0 0\n' > line.txt
cat > expected <<END
headway 300.000
mode 1 re 1.400000 im 0.000000 modulus 1.400000
radius 1.400000
verdict unstable
END

# FILE is the second argument, even if it looks like an option.
cp line.txt ./--tol
ln -s line.txt link
for file in line.txt "$PWD/line.txt" link --tol -; do
  expect_exit 0 "$PROGRAM" check "$file" < line.txt
  diff expected out
done

mkdir folder
for file in missing missing/line.txt folder ''; do
  expect_exit 3 "$PROGRAM" check "$file"
  expect_line err "cannot read: $file"
  test ! -s out
done

expect_exit 3 "$PROGRAM" check "$(printf 'two\nlines')"
test "$(wc -l < err)" -eq 1

# A read that fails is no end of file.
expect_exit 3 "$PROGRAM" check - < folder
expect_line err 'cannot read: -'
test ! -s out

# The records lie all through a file that takes many reads, and each of them adds to the headway.
awk 'BEGIN {
  print "buses 2"
  for (stop = 1; stop <= 500; stop++) printf "stop S%d%2000s1 0 0 0 0 0\n", stop, ""
}' > wide.txt
for file in wide.txt -; do
  cat wide.txt | expect_exit 0 "$PROGRAM" check "$file"
  expect_line out 'headway 250.000'
done
