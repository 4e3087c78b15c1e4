#!/bin/sh
# A .stet script would get a development build, which is five times as slow at setting up a page
# since it isn't vectorized. The limit of a second is for the build that a user runs.
set -e
mkdir -p tmp/cleared_pool
trap 'rm -r tmp/cleared_pool' EXIT

stet build bench/cleared_pool.stet -o tmp/cleared_pool/main
tmp/cleared_pool/main
