#!/bin/sh
# Joins the longest breaklines. It runs in the package's folder beside hosts.sh, so it builds the
# library in a folder of its own.
set -eu

stet build --lib c pit.stet -o dist/joins
c++ -std=c++17 -O2 -Wall -Wextra -Werror -Idist/joins hosts/cpp/joins.cpp dist/joins/libpit.a -pthread \
  -o dist/joins/joins
dist/joins/joins
