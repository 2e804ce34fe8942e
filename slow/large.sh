#!/bin/sh
# Runs test/large.stet on 100,000 items, where choosing again still has to take under a second.
set -eu

stet build test/large.stet -o tmp/large
tmp/large 100000
