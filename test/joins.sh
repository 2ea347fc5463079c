#!/bin/sh
# Joins the longest breaklines.
set -eu
. hosts/cpp/checks/build.sh

build_library joins
run_check joins
