# From Labels to Collecting Trips

A specimen catalog that turns repeated label text into shared collector, place and event records. SPEC.md describes it.
