#!/bin/sh
# A stand-in for a quantum chemistry program. Its molecule is a chain with three bonds that twist,
# and a shape is their three angles. It holds the first two as it's told, and lets the third roll
# downhill from where it started. That has several valleys, so the starting shape matters.
set -eu
cd "$1"
read -r first second < angles

awk -v a="$first" -v b="$second" '
  function c(degrees) { return cos(degrees * 3.141592653589793 / 180) }
  function twist(x) { return 1.4 * (1 + c(3 * x)) + 0.4 * (1 + c(x)) }
  function total(x) { return twist(a) + twist(b) + 0.6 * c(3 * x) + c(a - x) + c(b - x) }
  {
    x = $3
    while (total(x + 0.1) < total(x)) x += 0.1
    while (total(x - 0.1) < total(x)) x -= 0.1
    printf "%d %d %.1f\n", a, b, x > "shape"
    printf "%.6f\n", total(x) > "energy"
  }' start
