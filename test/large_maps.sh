#!/bin/sh
# Checks full-size maps in an optimized build, since no other kind has the vector code.
set -e
stet build checks/large_maps.stet -o tmp/large_maps
tmp/large_maps
