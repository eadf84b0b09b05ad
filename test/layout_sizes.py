#!/usr/bin/env python3
"""Each query on a width or a height names a layout in style.css's list, and has that one's sizes."""
import pathlib
import re
import sys

SIZE = r"[\d.]+(?:r?em|px)"


def main():
    main_sheet = pathlib.Path("site/style.css")
    listed = re.findall(rf"^  ([a-z-]+) +((?:{SIZE} )+)", main_sheet.read_text(), re.M)
    layouts = {name: sizes.split() for name, sizes in listed}

    faults, used = [], set()
    for sheet in [main_sheet, *sorted(pathlib.Path("site/src").rglob("*.css"))]:
        for number, line in enumerate(sheet.read_text().splitlines(), 1):
            if not re.search(r"@(media|container) .*(width|height)", line):
                continue
            label = re.search(r"/\* Layout: (?:not )?(\S+) \*/", line)
            if not label or label[1] not in layouts:
                faults.append(f"{sheet}:{number} names no layout that {main_sheet} lists")
                continue
            used.add(label[1])
            if re.findall(SIZE, line) != layouts[label[1]]:
                faults.append(f"{sheet}:{number} should have {' '.join(layouts[label[1]])}")

    faults += [f"no query is for {name}" for name in layouts if name not in used]
    sys.exit("\n".join(faults) or None)


if __name__ == "__main__":
    main()
