#!/usr/bin/env python3
"""Stet merges the rows of `Say` tables that have the same name and English, though they may mean
different things, and is content if any one of them is translated. So each row has to have its own
entry in the Japanese catalog, and rows that are merged have to agree."""
import json
import re
import sys
from pathlib import Path

site = Path(__file__).resolve().parent.parent / "site"
catalog = json.loads((site / "catalogs/ja.json").read_text(encoding="utf-8"))
keys = []
for screen in sorted((site / "src").glob("*.stet")):
    source = screen.read_text(encoding="utf-8")
    for rows in re.findall(r"^table Say\b.*?\n(.*?)^}", source, re.M | re.S):
        for row in rows.splitlines():
            name, english = re.fullmatch(r"  (\w+).*?\| `(.*)`", row).groups()
            keys.append(f"site/src/{screen.stem}.Say.{name}: {english}")

assert keys, "no rows were found"
missing = [key for key in keys if not catalog.get(key)]
if missing:
    sys.exit(f"{len(missing)} rows have no entry of their own in ja.json:\n" + "\n".join(missing))

merged = {}
for key in keys:
    first = merged.setdefault(key.split(".Say.", 1)[1], key)
    if catalog[first] != catalog[key]:
        sys.exit(f"Rename one of these rows, or the page shows one's Japanese for both:\n{first}\n{key}")
