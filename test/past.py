#!/usr/bin/env python3
"""Keeps more performances than there's room for, in the real storage. A page test would take minutes."""
from chromium import on_the_podium
from listening import EAR, hold_after

REVIEW = """[...document.querySelectorAll(".review hgroup, .review figure, .figures")].map(it => it.innerHTML)"""
OPUSES = """[...document.querySelectorAll(".past tbody td:nth-child(2)")].map(it => it.innerText.split(" ").at(-1))"""


def load(tab, address):
    tab.run("window.isStale = true")
    tab.call("Page.navigate", url=address)
    tab.wait_until('!window.isStale && document.querySelector(".program")', "the first screen shows")


def conduct(tab, opus, strokes):
    load(tab, tab.run("location.origin") + f"/?style=waltz&opus={opus}")
    tab.click("Pick up the baton")
    tab.wait_until('document.querySelector(".place")', "the stand shows")
    hold_after(tab, beats=strokes)


def review(tab):
    tab.wait_for_review()
    return tab.run(REVIEW)


def listed_after_reload(tab):
    load(tab, tab.run("location.href"))
    tab.click("Past performances")
    tab.wait_until_still(".past")
    return [int(opus) for opus in tab.run(OPUSES)]


def press_in_row(tab, opus, button):
    tab.run(f'document.querySelectorAll(".past tbody {button}")[{OPUSES}.indexOf("{opus}")].click()')


with on_the_podium(first_script=EAR) as tab:
    for opus in range(1, 12):
        # Each but the third is left during its applause.
        conduct(tab, opus, strokes=116)
        if opus == 3:
            first_review = review(tab)
    for opus in [12, 13]:
        conduct(tab, opus, strokes=2)
        tab.click("Stop here")
        review(tab)
    conduct(tab, 14, strokes=5)
    tab.click("Start over")
    assert (listed := listed_after_reload(tab)) == [13, 11, 10, 9, 8, 7, 6, 5, 4, 3, 2], listed

    press_in_row(tab, 5, ".icon")
    assert (listed := listed_after_reload(tab)) == [13, 11, 10, 9, 8, 7, 6, 4, 3, 2], listed
    assert tab.run("Object.keys(localStorage).filter(it => it.includes('performance/')).length") == 10

    press_in_row(tab, 3, ".link")
    assert review(tab) == first_review
    tab.click("Encore")
    tab.wait_until('document.querySelector(".toolbar small")?.innerText.startsWith("Op. 3,")', "Op. 3 starts")
