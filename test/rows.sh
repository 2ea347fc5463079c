#!/bin/sh
# Edits surveys of closely spaced, straight rows.
set -eu
. hosts/cpp/checks/build.sh

build_library rows
run_check rows
