#!/bin/sh
# A publisher whose core is busy mustn't hold up the others while there's room for them all.
set -eu

stet build checks/busy_cores.stet -o tmp/busy_cores
timeout 120 tmp/busy_cores
