# Monogram embroidery machine

A simulated multi-needle embroidery machine, for testing job software over TCP. SPEC.md describes it.
