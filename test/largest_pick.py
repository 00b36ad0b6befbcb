#!/usr/bin/env python3
"""Checks that "Pick for me" fills six vacancies within a second, under the loosest caps."""
import sys

from browser import first_visit

SHEETS = 16
LIMIT_MS = 1000

HELPERS = """
async function fill(field, value) {
  field.value = value;
  for (const name of ["input", "change"]) field.dispatchEvent(new Event(name, { bubbles: true }));
  await pause(50);
}

async function loosenCaps() {
  await fill(all("[aria-label='Rating cap']")[0], 60);
  await fill(all("[aria-label='Appearance cap']")[0], 99);
  all("dialog .primary")[0].click();
}

async function tickEveryone(isMissing) {
  for (const box of all(".player input")) {
    if (box.checked != isMissing) box.click();
    await pause(20);
  }
}

async function timePickForMe() {
  const start = performance.now();
  all(".progress .primary")[0].click();
  while (all(".substitute").length < 6 && performance.now() - start < 60000) await pause(0);
  return performance.now() - start;
}
"""


def main():
    with first_visit() as browser:
        browser.click("League settings")
        browser.define(HELPERS)
        browser.evaluate("loosenCaps()")
        browser.expect_texts("dl dd", ["19", "36", "60"])
        browser.evaluate("tickEveryone(false)")

        for sheet in range(SHEETS):
            browser.evaluate(f"fill(all('select')[0], all('option')[{sheet}].value)")
            browser.evaluate("tickEveryone(true)")
            browser.expect_texts(".progress h2", ["6 places to fill"])
            took = browser.evaluate("timePickForMe()")
            print(f"Sheet {sheet} took {took:.0f} ms.")
            if took > LIMIT_MS:
                sys.exit(f"That's over {LIMIT_MS} ms.")
            browser.evaluate("tickEveryone(false)")


main()
