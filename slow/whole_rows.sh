#!/bin/sh
# Edits the largest surveys of straight rows.
set -eu
. hosts/cpp/checks/build.sh

build_library whole_rows
run_check rows largest
