#!/bin/sh
# Runs the benchmark, which checks its own answers, for the largest inputs. It doesn't judge the times.
set -eu

stet build bench/main.stet -o tmp/bench
tmp/bench
