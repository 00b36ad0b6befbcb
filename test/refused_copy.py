#!/usr/bin/env python3
"""Checks that "Copy message" counts as asking even if the browser won't copy.

A page test's clipboard never refuses.
"""
from browser import first_visit

REFUSE_TO_COPY = """
navigator.clipboard.writeText = () => Promise.reject(new DOMException("", "NotAllowedError"));
document.execCommand = () => false;
"""


def main():
    with first_visit() as browser:
        browser.click("Pick Nadia Karim for Tomás")
        browser.evaluate(REFUSE_TO_COPY)
        browser.click("Copy message to Nadia Karim")
        browser.wait_for("document.body.innerText.includes(`wouldn't let the page copy`)", True)
        browser.click("Release Nadia Karim")
        browser.expect_texts(
            ".vacancy:first-child ol:first-of-type small",
            ["Asked 26 days ago", "Asked 12 days ago", "Asked today"],
        )


main()
