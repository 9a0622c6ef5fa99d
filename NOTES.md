# Notes

## Open questions about the spec
- **Is a temperature exactly at the warning "over the limit"?** Here it isn't. Likewise, a
  temperature exactly on the edge between two bands is in the cooler one.
- **How does a logger say that a sensor failed?** Here, by anything that isn't a number from -273.15
  to 10,000. A logger that writes 0 or -99 for a dead sensor will be believed.
- **Is a reading of 9.9E37 a failed sensor or a hot one?** It can't be told, so it's both: its
  triangles are unknown, and it's marked as over the limit.

## Rules that must always hold
1. Every pixel's band is the band of the temperature interpolated at that pixel's center.
2. No color appears between sensors that is hotter than the hottest or cooler than the coolest.
3. A triangle with a failed sensor is shown as unknown, and never as a temperature.
4. A sensor over the limit is always marked, however small its hot patch and whatever is near it.
5. The count of hot pixels is exact: no pixel of the mesh is missed, and none is counted twice.
6. Frames of one run are never mixed with another's, and no other file is removed.
