#!/bin/sh
# Runs the demo, and the C++ checks that have no script of their own.
set -eu
. hosts/cpp/checks/build.sh

build_library hosts
run_check tests

compile hosts/cpp/demo/demo.cpp
"$out/demo" > "$out/demo.txt"
diff hosts/cpp/demo/demo.txt "$out/demo.txt"

run_check scale
run_check local
run_check long_legs
run_check stretches
run_check areas

# Only a host that brings its own allocator needs this file.
cc -O2 -c "$out/pit_rt.c" -o "$out/pit_rt.o"
compile hosts/cpp/checks/memory.cpp "$out/pit_rt.o"
"$out/memory"
