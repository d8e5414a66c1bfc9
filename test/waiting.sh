#!/bin/sh
# Simulated cores share one real one, so this runs waits on real cores. A lost wake would hang it.
set -eu

stet build checks/waiting.stet -o tmp/waiting
timeout 120 tmp/waiting
