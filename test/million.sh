#!/bin/sh
# Each list takes seconds. Work that grew with the square of its size would take hours.
set -e
mkdir -p tmp
stet build bench/main.stet -o tmp/bench
timeout 240 tmp/bench
