#!/bin/sh
# Builds the library, and runs the C++ programs that call it. It runs in the package's folder.
set -eu

stet build --lib c pit.stet -o dist/c

build() {
  name=$1
  shift
  c++ -std=c++17 -O2 -Wall -Wextra -Werror "$@" -Idist/c "hosts/cpp/$name.cpp" dist/c/libpit.a \
    -pthread -o "dist/$name"
}

build tests
dist/tests

build demo
dist/demo > dist/demo.txt
diff hosts/cpp/demo.txt dist/demo.txt

build scale
dist/scale

build local
dist/local
