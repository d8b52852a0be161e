#!/bin/sh
# Like pictures.sh, in a dark high-contrast theme.
export CHROME="$PWD/site/src/chromium.sh" HIGH_CONTRAST=dark
exec stet test site/src/high_contrast.tests --browser --scripts --thorough
