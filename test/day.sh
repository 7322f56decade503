#!/bin/sh
# Runs the whole day of bench/day.stet as optimized code. The checksum of its 100 million answers
# came from the first version of the package, which compared each key's text in every layer.
set -e
stet build bench/day.stet -o tmp/day_test
test "$(tmp/day_test)" = "checksum 9093948411 9463402494 874433 9946698"
