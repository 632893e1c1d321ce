# Mesh Link Test Pairing

An HTTP service that pairs rooftop radios for speed tests. SPEC.md says what it's for.
