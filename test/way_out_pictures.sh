#!/bin/sh
# Checks in screenshots that the lights, the ring and the bars on the pass are seen in "Way out".
exec stet test site/src/way_out_pictures.tests --browser --scripts --thorough
