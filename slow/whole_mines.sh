#!/bin/sh
# Replaces all of a survey of a million points. With test/hosts.sh, this would take over a minute.
# It runs in the package's folder.
set -eu

stet build --lib c pit.stet -o dist/c
c++ -std=c++17 -O2 -Wall -Wextra -Werror -Idist/c hosts/cpp/areas.cpp dist/c/libpit.a -pthread \
  -o dist/areas
dist/areas whole_mines
