#!/bin/sh
# Each stop is logged, so the log is shown only if the program fails.
set -eu

stet build checks/stopped_reads.stet -o tmp/stopped_reads
tmp/stopped_reads 2> tmp/stopped_reads.log || { tail tmp/stopped_reads.log; exit 1; }
