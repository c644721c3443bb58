#!/bin/sh
# Runs tests/full_size.stet as a caller would build it, with and without AVX-512. As a script of its
# own it would get a development build, which has no vector instructions.
set -e
mkdir -p tmp
stet build tests/full_size.stet -o tmp/full_size
tmp/full_size
stet build tests/full_size.stet -o tmp/full_size_narrow --no-avx512
tmp/full_size_narrow
