#!/bin/sh
# Tries the built program, $PROGRAM. It runs in an empty folder.
set -eu

echo "first x y = x" | "$PROGRAM" --letters K | grep -qF 'K x y   -> x'
