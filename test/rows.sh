#!/bin/sh
# Edits surveys of closely spaced, straight rows. It runs in the package's folder beside hosts.sh, so
# it builds the library in a folder of its own.
set -eu

stet build --lib c pit.stet -o dist/rows
c++ -std=c++17 -O2 -Wall -Wextra -Werror -Idist/rows hosts/cpp/rows.cpp dist/rows/libpit.a -pthread \
  -o dist/rows/rows
dist/rows/rows "$@"
