#!/usr/bin/env python3
"""The page and its sheets can be read and played with text of 16 to 24 px, from 360 to 1920 wide."""
import concurrent.futures
import pathlib
import random
import sys

sys.dont_write_bytecode = True
from chromium import open_tab

MEASURE = pathlib.Path(__file__).with_name("layout_faults.js").read_text()

# These are ticks in the season of seed 1.
BEFORE_FIRST_ALARM = 244  # Tuesday 16:40
BEFORE_NELL_TIRES = 289  # Wednesday 00:10
SECOND_MONDAY = 1100  # 15:20
SEASONS_END = 4032


def first_alarm(tab):
    tab.open_save({"seed": 1, "now": BEFORE_FIRST_ALARM})
    tab.click(".play")
    tab.wait_for("#call")


def every_warning(tab):
    """The longest names for the day and the quirks, with All hands, a remark and a call."""
    orders = [{"guess": [berth, "sleepyhead"]} for berth in range(8)]
    orders += [{"leave_to_porter": [0, True]}, {"rest": [0, "night", False]}, "all_hands"]
    orders += [{"set_dials": [8, 9]}]
    dated = [{"at": BEFORE_NELL_TIRES, "order": it} for it in orders]
    tab.open_save({"seed": 1, "now": BEFORE_NELL_TIRES, "orders": dated})
    tab.click(".play")
    tab.wait_for(":root:has(#call):has(.unfed):has(#shortfall):has(.called)")


def lost_save(tab):
    tab.open_save({"seed": 1, "now": -1})
    tab.wait_for("#notice")


def last_report(tab):
    tab.open_save({"seed": 1, "now": SEASONS_END})
    tab.wait_for("#outlook")


def notebook(tab):
    tab.open_save({"seed": 1, "now": SECOND_MONDAY})
    tab.click(".who")
    tab.wait_for(".choice")


def help_sheet(tab):
    tab.open_save({"seed": 1})
    tab.click("[aria-label='How to play']")
    tab.click("summary")


def question(tab):
    help_sheet(tab)
    tab.click("dialog footer .ghost")
    tab.wait_for("dialog.confirm")


SCENES = [first_alarm, every_warning, lost_save, last_report, notebook, help_sheet, question]


def drawn_windows(text_size):
    """Both ends of the range, a phone on its side, and one from each of ten bands between.

    Some have a touch screen, where the controls are larger.
    """
    rng = random.Random(text_size)
    edges = [360, 420, 500, 600, 720, 860, 1020, 1200, 1400, 1650, 1920]
    widths = [rng.randrange(low, high) for low, high in zip(edges, edges[1:])]
    drawn = [(width, rng.randrange(600, 1100), rng.random() < 0.5) for width in widths]
    return [(360, 740, False), (360, 740, True), (740, 360, True), (1920, 800, False), *drawn]


def check(text_size, scenes, windows):
    failures = []
    with open_tab(text_size) as tab:
        for scene in scenes:
            scene(tab)
            tab.run(MEASURE)
            for width, height, is_touch in windows:
                tab.resize(width, height)
                tab.send("Emulation.setTouchEmulationEnabled", enabled=is_touch)
                if faults := tab.run(f"layoutFaults({text_size})"):
                    where = f"{scene.__name__}, {text_size} px text, {width} by {height}"
                    where += ", by touch" if is_touch else ""
                    failures.append(f"{where}: {'; '.join(faults[:4])}")
    return failures


def main():
    windows = [(width, 800, False) for width in [360, 768, 800, 1100, 1152, 1240, 1280]]
    with concurrent.futures.ThreadPoolExecutor(3) as pool:
        runs = [pool.submit(check, size, [first_alarm], windows) for size in [20, 24]]
        runs += [pool.submit(check, size, SCENES, drawn_windows(size)) for size in range(16, 25)]
    failures = [line for run in runs for line in run.result()]
    sys.exit("\n".join(failures) or None)


if __name__ == "__main__":
    main()
