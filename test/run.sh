#!/bin/sh
# Runs the built program, $PROGRAM, on the largest globe.
set -eu

expect() {
  [ "$1" = "$2" ] || { echo "expected '$2', but got '$1'"; exit 1; }
}

largest=960383883

expect "$("$PROGRAM" $largest info | head -n 1)" "cells: 9223372027261576892"
