#!/bin/sh
# Runs the built benchmarks, which check every reply from large mirrors and long queues.
set -e
stet build bench/main.stet -o tmp/bench
tmp/bench
stet build bench/release_day.stet -o tmp/release_day
tmp/release_day
stet build bench/publish.stet -o tmp/publish
tmp/publish
