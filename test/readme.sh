#!/bin/sh
# Runs each sh block of README.md as it's written. Its output has to start with the text block that
# follows it.
set -e

project=$(dirname "$0")/..
mkdir tmp
ln -s "$PROGRAM" tmp/main
ln -s "$project/samples" samples

awk '
  /^```sh$/ { count++; file = "example" count ".sh"; next }
  /^```text$/ { file = "example" count ".txt"; next }
  /^```$/ { file = ""; next }
  file { print > file }' "$project/README.md"

for example in example*.sh; do
  shown=${example%.sh}.txt
  sh "$example" > output || test $? = 1
  head -n "$(wc -l < "$shown")" output | diff "$shown" -
done
