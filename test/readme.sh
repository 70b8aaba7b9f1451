#!/bin/sh
# The example in README.md prints what README.md says that it does.
set -e

block() { sed -n "/^\`\`\`$1\$/,/^\`\`\`\$/p" README.md | sed '1d;$d'; }

mkdir -p tmp/readme
trap 'rm -rf tmp/readme' EXIT

# Inside the package's own folder, it's imported by its bare name.
block stet | sed 's|local/controllers|controllers|' > tmp/readme/main.stet
stet run tmp/readme/main.stet > tmp/readme/printed
block text | diff - tmp/readme/printed
