#!/bin/sh
# Follows README.md's first form in a new project, and checks that it prints what README.md shows.
set -eu

package=$PWD
scratch=$(mktemp -d)
trap 'rm -rf "$scratch"' EXIT

# Prints README.md's first block in this language.
first_block() {
  awk -v start="\`\`\`$1" 'inside && $0 == "```" { exit } inside; $0 == start { inside = 1 }' \
    "$package/README.md"
}

cd "$scratch"
stet new bakery tool empty
cd bakery

# This exits with 3 because the package isn't trusted yet.
stet add "$package" acme/webform || [ $? -eq 3 ]
sed '/^package acme\/webform /s/$/ trusted/' package.stet > ../package.stet
mv ../package.stet package.stet

first_block stet > src/main.stet
stet run > ../printed
first_block text | diff - ../printed
