#!/bin/sh
# README.md's example prints what's shown below it. In here, the package goes by its own name.
set -e
first_block() { awk -v fence="\`\`\`$1" 'on && /^```/ { exit } on; $0 == fence { on = 1 }' README.md; }
mkdir -p tmp/readme
first_block stet | sed 's|books/pronouncer|pronouncer|' > tmp/readme/main.stet
first_block text > tmp/readme/expected
stet build tmp/readme/main.stet --dev -o tmp/readme/main
tmp/readme/main | diff tmp/readme/expected -
