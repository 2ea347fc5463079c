#!/bin/sh
# Edits the largest surveys of straight rows. It runs in the package's folder.
exec sh test/rows.sh largest
