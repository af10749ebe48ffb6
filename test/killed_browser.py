#!/usr/bin/env -S python3 -B
"""Measurements outlast a browser that crashes or is killed."""
import time
from chromium import open_page, served_site
from lab import listed

with served_site() as (address, profile):
    with open_page(address, profile) as page:
        for key in "anana":
            page.press(key)
        page.expect(listed, ["heed", "hid", "head"])

        # Chromium waits at least five seconds before it writes localStorage to disk.
        time.sleep(3)

    with open_page(address, profile) as page:
        page.expect(listed, ["heed", "hid", "head"])
