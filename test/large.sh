#!/bin/sh
set -e

# The benchmark checks each answer that it times.
stet build bench/main.stet -o tmp/bench
tmp/bench 1000000
