#!/bin/sh
# Checks in screenshots that "Onward" shows her line bright, and all other salt darker.
exec stet test site/src/onward_pictures.tests --browser --scripts --thorough
