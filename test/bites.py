#!/usr/bin/env python3
"""Searches whose closest runs lose tall marks still come close to the request without them."""
from whole import check_search

for texture, size, darkness in [("dots", 24, 35), ("tents", 24, 70), ("dots", 4, 35)]:
    borders = check_search(f"{texture} --size {size} --darkness {darkness}", [])
    for tone, found_size, found_darkness in borders:
        assert tone == ("pale" if darkness > 50 else "dark"), (texture, borders)
        assert abs(found_size - size) <= 2 and abs(found_darkness - darkness) <= 3, (texture, borders)
