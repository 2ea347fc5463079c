#!/bin/sh
# Replaces all of a survey of a million points. With test/hosts.sh, this would take over a minute.
set -eu
. hosts/cpp/checks/build.sh

build_library whole_mines
run_check areas whole_mines
