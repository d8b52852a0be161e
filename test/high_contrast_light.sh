#!/bin/sh
# Checks in screenshots that the timeline, key and pass are seen in a light high-contrast theme.
export CHROME="$PWD/test_helpers/chromium.sh" HIGH_CONTRAST=light
exec stet test site/src/high_contrast.tests --browser --scripts --thorough
