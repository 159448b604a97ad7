#!/usr/bin/env python3
"""Plants leaks of the laws in a copy of the project, and expects `stet check` to refuse each.

No page test could stand in for this. Hardly any two works look alike beyond their first term, and
a test doesn't see every attribute, color and shape.
"""
import shutil
import subprocess
import sys
import tempfile
from pathlib import Path

IS_PIPED = "not @plumbing.signs_from(deed).is_empty()"
ASK = "session.game.is_piped(deed)"
BUTTON = '<button class="plain response"'


def question(body):
    return "century", None, f"pub fn Century.is_piped(self, deed: Deed) -> Bool {{\n  {body}\n}}"


def outline(condition=ASK):
    return "views/trouble", BUTTON, f"{BUTTON} class.short={{{condition}}}"


# An edit is a module, the text to replace or None to append, and the new text.
LEAKS = {
    "a class": [question(IS_PIPED), outline()],
    "a class from the second keeper on": [question(f"@keeper() >= 1 and {IS_PIPED}"), outline()],
    "an attribute": [question(IS_PIPED), ("views/trouble", BUTTON, f"{BUTTON} aria-busy={{{ASK}}}")],
    "a color": [
        question(IS_PIPED),
        ("views/trouble", BUTTON, f'{BUTTON} style.color={{if {ASK} {{ "red" }} else {{ "black" }}}}'),
    ],
    "a shape in the picture": [
        question(IS_PIPED),
        ("picture/scene", "<Vault/>", '<Vault/>\n    if game.is_piped(:valve) { <circle r="9"/> }'),
    ],
    "one law": [question("@plumbing.law(:rust) is :pipe(cause, _) and cause == deed"), outline()],
    "the coming signs": [question("@plumbing.signs_after(@lore.turns).has(:rust)"), outline()],
    "a new question for the plumbing": [
        ("plumbing", None, "pub fn Plumbing.first(self) -> Law { @laws[0] }"),
        question("@plumbing.first() is :pipe(cause, _) and cause == deed"),
        outline(),
    ],
    "a move on a copy": [
        question(
            "var ahead = copy self\n"
            "  ahead.play(:meet(Orders { response: deed })) and ahead.gauges.water < 9"
        ),
        outline(),
    ],
    "a replay of moves that weren't made": [
        (
            "session",
            None,
            "pub fn floods(deed: Deed) -> Bool {\n"
            "  century.replay(@works else 1, saving.save.moves + [Move.meet(plan.orders_with(deed))])"
            ".gauges.water < 9\n}",
        ),
        outline("session.floods(deed)"),
    ],
    "an analysis that wasn't asked for": [
        question("var ahead = copy self\n  ahead.analyze(:rust) and ahead.finding() is some(:dated(_, _))"),
        outline(),
    ],
    "a sample that wasn't taken": [
        question(
            "Century { ..self, samples: [Sample { sign: :rust, turn: 0 }] }.finding()"
            " is some(:dated(_, _))"
        ),
        outline(),
    ],
}

HARMLESS = [question("@lore.custom_about(deed) is not none"), outline()]


def check_with(edits):
    with tempfile.TemporaryDirectory() as folder:
        shutil.copy("package.stet", folder)
        shutil.copytree("site", f"{folder}/site", ignore=shutil.ignore_patterns("tmp", "dist*"))
        for module, old, new in edits:
            path = Path(folder, "site/src", f"{module}.stet")
            source = path.read_text()
            assert old is None or source.count(old) == 1, f"{module} no longer has one {old}"
            path.write_text(f"{source}\n{new}\n" if old is None else source.replace(old, new))
        run = subprocess.run(["stet", "check"], cwd=folder, capture_output=True, text=True)
        return run.returncode == 0, run.stdout + run.stderr


failures = []
passed, output = check_with(HARMLESS)
if not passed:
    failures.append(f"A harmless question was refused:\n{output}")

for name, edits in LEAKS.items():
    passed, output = check_with(edits)
    if passed:
        failures.append(f"A leak compiled: {name}")
    elif "error: other-route:" not in output and "may use" not in output:
        failures.append(f"A leak was refused for the wrong reason: {name}\n{output}")

sys.exit("\n".join(failures) or None)
