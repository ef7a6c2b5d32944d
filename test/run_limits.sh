#!/bin/sh
# Checks limits on full-size maps. Only a built program shares a build among cores.
set -e
stet build checks/run_limits.stet -o tmp/run_limits
for cores in 1 4; do STET_CORES=$cores tmp/run_limits; done
