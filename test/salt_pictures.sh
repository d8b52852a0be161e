#!/bin/sh
# Checks in screenshots that, with the lights off, every scoop fills its cell and no more.
exec stet test site/src/salt_pictures.tests --browser --scripts --thorough
