#!/bin/sh
# A cancel has to reach a task that always finds room, or always finds an event.
set -eu

stet build checks/busy_loops.stet -o tmp/busy_loops
timeout 120 tmp/busy_loops
