#!/bin/sh
# Tries the built program, $PROGRAM, on real files and pipes. It runs in an empty folder.
set -eu

expect_exit() {
  expected_code=$1
  shift
  code=0
  "$@" > out 2> err || code=$?
  if [ "$code" != "$expected_code" ]; then
    echo "$*: expected exit code $expected_code, but got $code: $(cat err)"
    exit 1
  fi
}

letters=AGCGGAATCATCTCGAGTGGGATGCATCGTGTCTCTTAAGATTACAGGCTTAACCGTAGCTAGGATCCATGCAAGTCGATTGCCTAGAAC
for i in 1 2 3; do
  printf '@bean.%s\n%s\n+\n%s\n' "$i" "$letters" "$(echo "$letters" | tr ACGT EGHI)" >> reads.fastq
  printf '@bean.%s\n%s\n+\n%s\n' "$i" "$letters" "$(echo "$letters" | tr ACGT EEEE)" >> expected
done

"$PROGRAM" pack reads.fastq > reads.scs
"$PROGRAM" unpack reads.scs | cmp - expected
gzip < reads.fastq | "$PROGRAM" pack - | "$PROGRAM" unpack - | cmp - expected
"$PROGRAM" pack - < reads.fastq | cmp - reads.scs

mkfifo pipe
cat reads.fastq > pipe &
"$PROGRAM" pack pipe | cmp - reads.scs
wait

expect_exit 1 "$PROGRAM" unpack reads.fastq
ln -s reads.fastq link
expect_exit 2 "$PROGRAM" pack reads.fastq -o link
expect_exit 2 "$PROGRAM" pack - -o reads.fastq < reads.fastq

# Standard output may be an input too, if the shell doesn't empty it first.
cp reads.fastq other.fastq
cksum reads.fastq other.fastq reads.scs > before
expect_exit 2 sh -c '"$PROGRAM" pack reads.fastq >> reads.fastq'
expect_exit 2 sh -c '"$PROGRAM" pack - < reads.fastq 1<> reads.fastq'
expect_exit 2 sh -c '"$PROGRAM" pack reads.fastq --with other.fastq >> other.fastq'
expect_exit 2 sh -c '"$PROGRAM" unpack reads.scs 1<> reads.scs'
cksum reads.fastq other.fastq reads.scs | cmp - before
"$PROGRAM" pack /dev/null > /dev/null

# Nothing is added to a packed file.
expect_exit 2 sh -c '"$PROGRAM" pack other.fastq >> reads.scs'
"$PROGRAM" unpack reads.scs | cmp - expected

# A device or a pipe isn't replaced, so it can be the output of either command.
"$PROGRAM" unpack reads.scs -o /dev/null
"$PROGRAM" pack reads.fastq -o /dev/null
"$PROGRAM" pack reads.fastq -o pipe &
cmp pipe reads.scs
wait $!
"$PROGRAM" unpack reads.scs -o pipe &
cmp pipe expected
wait $!

expect_exit 3 "$PROGRAM" pack . -o packed
expect_exit 3 "$PROGRAM" pack missing -o packed
expect_exit 0 "$PROGRAM" --help

# nohup sends standard error to the same place as standard output, as this does.
expect_exit 2 sh -c '"$PROGRAM" pack reads.fastq > mixed.scs 2>&1'

# An empty pipe doesn't pass for another variety.
expect_exit 1 sh -c ': | "$PROGRAM" pack reads.fastq --with /dev/stdin -o new.scs'
grep -q '/dev/stdin: no reads' err
test ! -e new.scs

# Nor does a packed file with no reads, if it's piped.
"$PROGRAM" pack /dev/null -o none.scs
expect_exit 0 "$PROGRAM" pack reads.fastq --with none.scs
expect_exit 1 sh -c 'cat none.scs | "$PROGRAM" pack reads.fastq --with /dev/stdin -o new.scs'
grep -q '/dev/stdin: no reads' err
test ! -e new.scs
