#!/bin/sh
# Like pictures.sh, for the salt with the lights off.
exec stet test site/src/salt_pictures.tests --browser --scripts --thorough
