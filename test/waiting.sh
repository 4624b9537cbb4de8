#!/bin/sh
# Waiting for one field has to be quick in a built program.
set -eu

stet build bench/waiting.stet -o tmp/waiting
tmp/waiting
