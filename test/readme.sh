#!/bin/sh
# Runs each sh block of README.md, and compares what it prints with the text block that follows it.
set -eu

project=$(dirname "$0")/..
mkdir tmp
ln -s "$PROGRAM" tmp/main
cp -R "$project/examples" examples

awk '
  /^```sh$/   { count++; file = count ".command"; next }
  /^```text$/ { file = count ".shown"; next }
  /^```$/     { file = ""; next }
  file != ""  { print > file }
' "$project/README.md"

for command in *.command; do
  sh "$command" > out
  diff "${command%.command}.shown" out
done
