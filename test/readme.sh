#!/bin/sh
# Runs the example in README.md, and checks that it prints what's shown there.
set -eu
. hosts/cpp/checks/build.sh

# Prints the block of README.md that's in the language $1.
block() { sed -n "/^\`\`\`$1\$/,/^\`\`\`\$/p" README.md | sed '1d;$d'; }

build_library readme
block cpp > "$out/example.cpp"
compile "$out/example.cpp"
"$out/example" > "$out/example.txt"
block text | diff - "$out/example.txt"
