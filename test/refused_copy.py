#!/usr/bin/env python3
"""A link that the browser won't copy is shown. A page test's clipboard never refuses."""
from chromium import on_the_podium
from listening import EAR, hold_after

REFUSE = """
navigator.clipboard.writeText = () => Promise.reject(new DOMException("Denied", "NotAllowedError"))
document.execCommand = () => false
"""
REVIEW = 'document.querySelector(".review hgroup").innerText + document.querySelector(".figures").innerText'

with on_the_podium(first_script=EAR + REFUSE) as tab:
    hold_after(tab, beats=5)
    tab.click("Stop here")
    tab.wait_for_review()
    review = tab.run(REVIEW)
    assert not tab.run('Boolean(document.querySelector(".link-to-copy input"))')

    tab.click("Copy link")
    tab.wait_until('document.activeElement.matches(".link-to-copy input")', "the link has the focus")
    link = tab.run("document.activeElement.value")
    assert tab.run("getSelection().toString()") == link, "it isn't selected"

    # The link that's shown keeps up with the dedication.
    tab.run('document.querySelector(".dedication-box input").focus()')
    tab.call("Input.insertText", text="For Mum")
    tab.wait_frames(2)
    tab.call("Page.navigate", url=tab.run('document.querySelector(".link-to-copy input").value'))
    tab.wait_until('document.querySelector(".dedication")?.innerText == "For Mum"', "the dedication shows")

    tab.call("Page.navigate", url=link)
    tab.wait_until('!document.querySelector(".dedication")', "the dedication has gone")
    tab.wait_until('document.querySelector(".review .primary")?.innerText == "Conduct it yourself"', "it opens")
    assert tab.run(REVIEW) == review
