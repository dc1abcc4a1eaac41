#!/bin/sh
# A development build would take many minutes over this, so the script makes an optimized one.
set -e

stet build checks/slow-places.stet -o tmp/slow-places
tmp/slow-places
