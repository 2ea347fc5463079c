#!/bin/sh
# Builds the library, and runs the C++ programs that call it. It runs in the package's folder.
set -eu

stet build --lib c pit.stet -o dist/c

build() {
  name=$1
  shift
  c++ -std=c++17 -O2 -Wall -Wextra -Werror "$@" -Idist/c "hosts/cpp/$name.cpp" dist/c/libpit.a \
    -pthread -o "dist/$name"
}

build tests
dist/tests

build demo
dist/demo > dist/demo.txt
diff hosts/cpp/demo.txt dist/demo.txt

build scale
dist/scale

build local
dist/local

build long_legs
dist/long_legs

build stretches
dist/stretches

build areas
dist/areas

# Only a host that brings its own allocator needs this file.
cc -O2 -c dist/c/pit_rt.c -o dist/pit_rt.o
build memory dist/pit_rt.o
dist/memory
