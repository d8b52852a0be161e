#!/bin/sh
# Measures the card with the browser's font size at 16 pixels.
export CHROME="$PWD/test_helpers/chromium.sh" FONT_SIZE=16
exec stet test site/src/font_sizes.tests --browser --scripts --thorough
