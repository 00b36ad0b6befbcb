#!/usr/bin/env python3
"""Checks that a captain's work outlasts a browser that's killed, which a page test can't do."""
import time

from browser import new_profile


def expect_the_work(browser):
    browser.expect_texts(
        ".substitute :is(b, .badge)",
        ["Aisha Rahman", "Waiting for an answer", "Amara Diallo", "Playing"],
    )
    browser.expect_texts(".funnel li:has(button) .person", ["Ravi Menon"])


def main():
    with new_profile() as open_browser:
        with open_browser() as browser:
            # Chromium writes a page's first save within seconds, and then holds the rest back.
            browser.click("Pick Amara Diallo for Priya")
            time.sleep(7)
            browser.click("Amara Diallo said yes")
            browser.click("Pick Aisha Rahman for Ingrid")
            browser.click("Ravi Menon said no to standing in for Tomás")
            expect_the_work(browser)
            time.sleep(10)

        with open_browser() as browser:
            expect_the_work(browser)


main()
