# raster

A package that a radio's tuning loop calls on each retune, to decide whether a carrier is on the channel raster and inside the operator's licensed spectrum.
