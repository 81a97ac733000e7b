# series
Finds gaps, repeats and strays in items that should follow a regular series.
