#!/bin/sh
# The README's example has to print what the README says it does.
set -e
mkdir -p tmp/readme
trap 'rm -r tmp/readme' EXIT

# Prints the README's block of code in this language.
block() {
  sed -n "/^\`\`\`$1\$/,/^\`\`\`\$/p" README.md | grep -v '^```'
}

# Inside the package, it's imported without a scope.
block stet | sed 's|import local/listpool|import listpool|' > tmp/readme/main.stet
block text > tmp/readme/expected
stet build tmp/readme/main.stet --dev -o tmp/readme/main
tmp/readme/main | diff tmp/readme/expected -
