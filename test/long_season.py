#!/usr/bin/env python3
"""Checks that each kind of click answers within a second after 100 finished days.

Each of those days is as large as a day can be: all eight teams borrowed six people.
"""
import json
import sys

from browser import first_visit

DAYS = 100
LIMIT_MS = 1000

HELPERS = """
const label = it => it.getAttribute("aria-label") ?? it.textContent;

// From the press until the frame that shows its answer has been drawn.
async function timeClick(wanted) {
  await pause(600);  // The page ignores a second press that comes too soon.
  const control = all("button, input").find(it => label(it).startsWith(wanted));
  const start = performance.now();
  control.focus();
  control.click();
  for (let frames = 0; frames < 2; frames++) await new Promise(requestAnimationFrame);
  return performance.now() - start;
}
"""

# What to press, and then a selector and how many elements should match it.
CLICKS = [
    ("Tomás Ferreira is missing", ".vacancy", 1),
    ("Ingrid Solberg is missing", ".vacancy", 2),
    ("Kwame Boateng is missing", ".vacancy", 3),
    ("Lucy Tran is missing", ".vacancy", 4),
    ("Omar Haddad is missing", ".vacancy", 5),
    ("Priya Nair is missing", ".vacancy", 6),
    ("Pick Amara Diallo for Priya", ".substitute", 1),
    ("Amara Diallo said no", ".substitute", 0),
    ("Change", "dialog li", 18),
    ("Theo Marsh", "dialog", 0),
    ("Matches", ".gym article", 8),
    ("Roster", "table", 1),
    ("Substitutes", ".vacancy", 6),
    ("Pick for me", ".substitute", 6),
    ("Finish today", "dialog li", 6),
    ("Finish the day", ".vacancy", 0),
    ("History", ".finished", DAYS + 1),
    ("Undo", ".finished", DAYS),
    ("League settings", "dialog", 1),
    ("New season", "dialog", 2),
    ("Start new season", ".finished", 0),
    ("Undo", ".finished", DAYS),
]


def long_season(names):
    """The places are shared out evenly, so that everyone has appearances left."""

    def sheet(day, team):
        first = day * 48 + team * 6
        places = range(first, first + 6)
        return {
            "week": day // 2 + 1,
            "day": "thursday" if day % 2 else "tuesday",
            "team": "Net Profit",
            "opponent": "Spike Tickets",
            "gaps": [{"regular": names[at % 48], "substitute": names[at % 64]} for at in places],
            "rating": 36,
            "usual_rating": 36,
        }

    history = [sheet(day, team) for day in range(DAYS) for team in range(8)]
    return {
        "stet_version": 2,
        "calendar": {"week": DAYS // 2 + 1, "today": "tuesday", "days_passed": DAYS // 2 * 7},
        "season": {"history": history},
        "limits": {"rating": 60, "appearances": 99},
        "asks": [{"name": name, "day": 0} for name in names],
    }


def main():
    with first_visit() as browser:
        browser.expect_texts(".today p", ["Week 1, Tuesday"])
        browser.define(HELPERS)
        names = browser.evaluate("all('.funnel .person').map(label).join()").split(",")

        # The page takes a save from where its first release kept one.
        browser.evaluate(f"localStorage.week = {json.dumps(json.dumps(long_season(names)))}")
        browser.call("Page.reload")
        browser.expect_texts(".today p", [f"Week {DAYS // 2 + 1}, Tuesday"])
        browser.define(HELPERS)

        for label, selector, count in CLICKS:
            took = browser.evaluate(f"timeClick('{label}')")
            found = browser.evaluate(f"all('{selector}').length")
            if found != count:
                sys.exit(f"After {label}, there were {found} of {selector}, and not {count}.")
            print(f"{label} took {took:.0f} ms.")
            if took > LIMIT_MS:
                sys.exit(f"That's over {LIMIT_MS} ms.")


main()
