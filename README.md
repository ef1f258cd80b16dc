# asteroid_index
A B-epsilon tree that indexes asteroid detections with little wear on flash. SPEC.md describes it.
