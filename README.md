# Coffee Trial Planting Plan

Fits a randomized variety trial onto a sloping field. SPEC.md describes it.
