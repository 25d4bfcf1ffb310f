#!/bin/sh
# Runs README.md's example. Each line that prints has to give what the comment beside it says.
. test/caller.inc

sed -n '/^```stet$/,/^```$/p' "$package/README.md" | sed '/^```/d' > src/main.stet
sed -n 's|^ *Console\.print(.*) *// ||p' src/main.stet > promised
[ -s promised ] || give_up "README.md has no example that says what it prints" src/main.stet

stet run > printed 2> report || give_up "README.md's example doesn't run" report
diff promised printed > report || give_up "README.md's example prints something else" report
