# Co-op Shelf Plan

An HTTP service where a food co-op's volunteers share a plan of its shelves. SPEC.md describes it.
