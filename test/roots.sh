#!/bin/sh
set -e

# The benchmark checks each list that it times.
stet build bench/roots.stet -o tmp/roots
tmp/roots
