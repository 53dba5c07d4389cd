# Close the Rosette

A correspondence tiling game for mosaic apprentices, as an HTTP service. SPEC.md describes it.
