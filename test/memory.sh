#!/bin/sh
# A process's peak memory starts at its parent's, so this one is started by a shell and not by stet.
set -eu

stet build checks/memory.stet -o tmp/memory
tmp/memory
