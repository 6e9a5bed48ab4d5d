#!/bin/sh
# Resets the browser's graphics in every view, which takes over a minute.
set -e
cd "$(dirname "$0")/.."
stet build
SITE=site/tmp/site test/graphics_reset.py --every-view
