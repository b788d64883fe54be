#!/usr/bin/env python3
"""Checks that the tests notice when the drawing, or what the page tells the world, is wrong.

No claim covers those. So this plants one fault at a time in a copy of the project, and expects the
named test to fail. Give it a word to try only the faults whose names have it.
"""
import pathlib
import shutil
import subprocess
import sys
import tempfile

# A canceled touch also leaves the bench, so either handler alone lets go of it.
CANCEL_AND_LEAVE = """on.pointercancel={input.hear_release(event)}
      on.pointerleave={input.hear_leave(event)}"""


def spare_sweep(deed):
    return f"interrupt()\n  {deed}", f"stop_lesson()\n  {deed}"


# Under each test (its file, and words of its title) are the faults that it has to catch: a name,
# the file, the text that's there, and the text to put in its place.
FAULTS = {
    ("app.tests", "their needles"): [
        ("needles point backward", "draw/iron.stet", "- 0.5, forward)", "- 0.5, forward * -1)"),
        ("south has west's color", "draw/iron.stet", "south_color * votes", "west_color * votes"),
    ],
    ("app.tests", "glowing trail"): [
        ("new heat doesn't glow", "draw/glow.stet", "rise: now - earlier,", "rise: 0,"),
    ],
    ("app.tests", "coils light up"): [
        ("the coils stay dark", "draw/scene.stet", "F32(world.coil)", "F32(world.coil * 0)"),
    ],
    ("app.tests", "its own mark"): [
        ("ice leaves no frost", "draw/glow.stet", "smoothstep(1350, 600", "smoothstep(135, 60"),
    ],
    ("draw/scene.tests", "straight wall"): [
        ("domains are a cell east", "draw/iron.stet", "domains, at)", "domains, at - vec2(1, 0))"),
        ("domains are a cell north", "draw/iron.stet", "domains, at)", "domains, at + vec2(0, 1))"),
        ("walls aren't drawn", "draw/iron.stet", "line * smoothstep(", "0 * line * smoothstep("),
    ],
    ("draw/scene.tests", "gray grain"): [
        ("flaws are a cell west", "draw/iron.stet", "matter, at,", "matter, at + vec2(1, 0),"),
    ],
    ("draw/scene.tests", "warmer than the rest"): [
        ("the glow is misplaced", "draw/iron.stet", "warmth, at)", "warmth, at + vec2(4, 0))"),
        ("a warm patch doesn't glow", "draw/glow.stet", "now - usual_heat", "usual_heat * 0"),
        ("the whole slab glows", "draw/glow.stet", "heat_of(slab),", "heat_of(slab) / 2,"),
    ],
    ("draw/iron.tests", "didn't reach"): [
        ("ice makes the rest glow", "draw/glow.stet", "/ 2], room_heat)", "/ 2], room_heat * 0)"),
    ],
    ("draw/glow.tests", "only dims"): [
        ("the room uncovers a glow", "draw/glow.stet", "clear <= shown", "clear <= shown + 1"),
    ],
    ("draw/maps.tests", "keeps its colors as"): [
        ("the room's trades glow", "draw/maps.stet", "world.room_trades,", "0,"),
    ],
    ("draw/glow.tests", "iron glows"): [
        ("red heat doesn't glow", "draw/glow.stet", "(1 - red_heat)", "(1 - red_heat * 0)"),
    ],
    ("draw/scene.tests", "ring shows"): [
        ("rings are too small", "draw/cursor.stet", "hand.tool.radius", "hand.tool.radius - 1"),
        ("the flame's ring is blue", "draw/cursor.stet", "rgb(1, 0.5, 0.1)", "rgb(0.5, 0.85, 1)"),
        ("a ring stays behind", "page/bench.stet", "on.pointerleave={input.hear_leave(event)}", ""),
    ],
    ("draw/scene.tests", "filings that fell"): [
        ("filings ignore the slab", "draw/scene.stet", "blocks.items()", "blocks.items()[..0]"),
    ],
    ("draw/filings.tests", "far from the slab"): [
        ("filings take south for north", "draw/filings.stet", "moment.y +=", "moment.y -="),
    ],
    ("draw/magnets.tests", "at any angle"): [
        ("the bar is mirrored", "draw/magnets.stet", "(magnet.angle)", "(-magnet.angle)"),
        ("the bar has two south poles", "draw/magnets.stet", "letter_n(local", "letter_s(local"),
    ],
    ("lesson.tests", "step for step"): [
        ("the lesson's slab varies", "page/cupboard.stet", "lesson.seed)", "@last_own_seed)"),
        ("a late tap spoils the lesson", "page/turns.stet", "hand.forget_unseen_presses()", ""),
    ],
    ("page/input.tests", "neither hovering"): [
        ("any button presses", "page/input.stet", "event.button != 0", "event.button < 0"),
        ("hovering presses", "page/hand.stet", "@holder is not none,", "true,"),
    ],
    ("page/input.tests", "however it's let go"): [
        ("a lift isn't heard", "page/bench.stet", "on.pointerup={input.hear_release(event)}", ""),
        ("a cancel isn't heard", "page/bench.stet", CANCEL_AND_LEAVE, ""),
        ("a tap is never used up", "page/hand.stet", "@unseen.pop_front()", "@unseen.last()"),
    ],
    ("page/sweep_controls.tests", "each interruption"): [
        ("a sweep ignores a press", "page/turns.stet", *spare_sweep("hand.press")),
        ("a sweep ignores the room", "page/turns.stet", *spare_sweep("room.call")),
        ("a sweep ignores the slider", "page/turns.stet", *spare_sweep("hand.set_coil")),
        ("a sweep restores the coil", "page/turns.stet", "hand.set_coil(0)\n  sweep_", "sweep_"),
    ],
    ("page/sweep_controls.tests", "stays let go"): [
        ("a sweep keeps a tool held", "page/turns.stet", "hand.let_go()", ""),
    ],
    ("page/sweep_controls.tests", "just before a sweep"): [
        ("a sweep puts off a tap", "page/turns.stet", " and not hand.has_unseen_presses()", ""),
    ],
    ("page/sweep_controls.tests", "waits for the room"): [
        ("the coil is on for the room", "page/turns.stet", "@sweep_setting.map", "sweep_state.setting.map"),
        ("a sweep puts off the room", "page/room.stet", "@is_called or @is_trading", "@is_trading"),
    ],
    ("page/room.tests", "even before it has begun"): [
        ("the room follows a new slab", "page/turns.stet", "room.forget()", ""),
    ],
    ("page/slider.tests", "a swipe is no tap"): [
        ("a joining finger sets the coil", "page/slider.stet", "on.touchstart={hear_touch()}", ""),
        ("a swipe is a tap", "page/slider.stet", "on.pointermove={hear_move(event)}", ""),
    ],
    ("page/slider.tests", "after a scroll"): [
        ("a scroll never ends", "page/slider.stet", "on.touchend={@gesture = :setting}", ""),
    ],
    ("page/sight.tests", "from anywhere"): [
        ("the lesson always scrolls", "page/sight.stet", "slab_top >= 0.0", "slab_top >= 1e9"),
    ],
}

PROJECT = pathlib.Path(__file__).resolve().parent.parent


def verdict(tests, title, file, right, wrong):
    with tempfile.TemporaryDirectory() as folder:
        copy = pathlib.Path(folder)
        shutil.copy(PROJECT / "package.stet", copy)
        shutil.copytree(PROJECT / "site", copy / "site")
        source = copy / "site/src" / file
        text = source.read_text()
        if text.count(right) != 1:
            return f"STALE: {file} should have `{right}` just once"
        source.write_text(text.replace(right, wrong))
        command = ["stet", "test", f"site/src/{tests}", "--only", title]
        run = subprocess.run(command, cwd=copy, capture_output=True, text=True)

    # A fault that doesn't compile shows nothing about the test.
    output = run.stdout + run.stderr
    if run.returncode == 0:
        return "MISSED"
    is_refuted = "| expect " in output or "`always` is false" in output
    return "caught" if ': failed: "' in output and is_refuted else f"BROKEN:\n{output}"


def main():
    word = sys.argv[1] if len(sys.argv) > 1 else ""
    verdicts = []
    for (tests, title), faults in FAULTS.items():
        for name, file, right, wrong in faults:
            if word in name:
                verdicts.append(verdict(tests, title, file, right, wrong))
                print(f"{name}: {verdicts[-1]}", flush=True)
    print(f"{verdicts.count('caught')} of {len(verdicts)} faults were caught.")
    return 0 if set(verdicts) == {"caught"} else 1


sys.exit(main())
