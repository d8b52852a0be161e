#!/bin/sh
# Like pictures.sh, in a light high-contrast theme.
export CHROME="$PWD/site/src/chromium.sh" HIGH_CONTRAST=light
exec stet test site/src/high_contrast.tests --browser --scripts --thorough
