#!/bin/sh
set -e

# The benchmark checks each listing's time and memory.
stet build bench/deep.stet -o tmp/deep
tmp/deep 1000
