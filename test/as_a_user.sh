#!/bin/sh
# Adds the package to an empty program. The copy has to come with no warning of panics, and with
# all that's needed to prove its laws.
set -eu

package=$PWD
user=$(mktemp -d)
trap 'rm -rf "$user"' EXIT

stet new "$user/app" tool empty
cd "$user/app"
stet add "$package" you/kana > added.txt 2>&1
cat added.txt
if grep -E 'panic|unproved' added.txt; then exit 1; fi

for source in "$package"/*.stet "$package"/lemmas/*.stet; do
  cmp "$source" "deps/you.kana/${source#"$package"/}"
done
