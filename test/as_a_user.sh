#!/bin/sh
# Adds the package to an empty program. The copy has to come with no warning of panics, and with
# all that's needed to prove its laws. README.md's first program has to print what's shown there.
set -eu

package=$PWD
user=$(mktemp -d)
trap 'rm -rf "$user"' EXIT

stet new "$user/app" tool empty
cd "$user/app"
stet add "$package" you/kana > added.txt 2>&1
cat added.txt
if grep -E 'panic|unproved' added.txt; then exit 1; fi

for source in "$package"/*.stet "$package"/lemmas/*.stet; do
  cmp "$source" "deps/you.kana/${source#"$package"/}"
done

# Prints README.md's first block of code in this language.
first_block() {
  awk -v fence='```'"$1" '$0 == fence { inside = 1; next } inside && /^```/ { exit } inside' "$package/README.md"
}

first_block stet > src/main.stet
first_block text > shown.txt
stet run src/main.stet > printed.txt
test -s shown.txt
diff shown.txt printed.txt
