#!/bin/sh
# Runs the built benchmark, which checks every reply from large mirrors and long queues.
set -e
stet build bench/main.stet -o tmp/bench
tmp/bench
