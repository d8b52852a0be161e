#!/bin/sh
# Like pictures.sh, for "Onward". They're separate scripts so that each takes under a minute.
exec stet test site/src/onward_pictures.tests --browser --scripts --thorough
