#!/bin/sh
# Runs README.md's examples. Each line that prints has to give what the comment beside it says.
. test/caller.inc

awk '/^```$/ { file = "" } file { print > file } /^```stet$/ { file = "example" ++count }' \
  "$package/README.md"

for example in example*; do
  cp "$example" src/main.stet
  sed -n 's|^ *Console\.print(.*) *// ||p' src/main.stet > promised
  [ -s promised ] || give_up "README.md's $example doesn't say what it prints" src/main.stet

  stet run > printed 2> report || give_up "README.md's $example doesn't run" report
  diff promised printed > report || give_up "README.md's $example prints something else" report
done
