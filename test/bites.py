#!/usr/bin/env python3
"""Searches whose closest runs lose tall marks still come close to the request without them."""
from helpers import check_search

for texture, size, darkness in [("dots", 24, 35), ("tents", 24, 70), ("dots", 4, 35)]:
    for found in check_search(texture, f"--size {size} --darkness {darkness}", whole=True):
        assert found.tone == ("pale" if darkness > 50 else "dark"), found
        assert abs(found.size - size) <= 2 and abs(found.darkness - darkness) <= 3, found
