#!/usr/bin/env python3
"""The page can be read and played with the browser's text set larger."""
import pathlib
import sys

sys.dont_write_bytecode = True
from chromium import open_tab

MEASURE = pathlib.Path(__file__).with_name("layout_faults.js").read_text()


def first_alarm(tab):
    tab.open_save({"seed": 1, "now": 244})
    tab.click(".play")
    tab.wait_for("#call")


def check(text_size, scenes, windows):
    failures = []
    with open_tab(text_size) as tab:
        for scene in scenes:
            scene(tab)
            tab.run(MEASURE)
            for width, height in windows:
                tab.resize(width, height)
                if faults := tab.run(f"layoutFaults({text_size})"):
                    where = f"{scene.__name__}, {text_size} px text, {width} by {height}"
                    failures.append(f"{where}: {'; '.join(faults[:4])}")
    return failures


def main():
    windows = [(width, 800) for width in [360, 768, 800, 1100, 1152, 1240, 1280]]
    failures = [line for size in [20, 24] for line in check(size, [first_alarm], windows)]
    sys.exit("\n".join(failures) or None)


if __name__ == "__main__":
    main()
