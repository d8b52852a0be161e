#!/bin/sh
# Like pictures.sh, for fresh salt.
exec stet test site/src/fresh_pictures.tests --browser --scripts --thorough
