#!/usr/bin/env python3
"""Runs the built server on the largest proposals in which a clone has to swap names, or leave them alone."""
import sys

sys.dont_write_bytecode = True
from calls import MAX_PARTS, MAX_TEXT, call, full_proposal, new_client, register_many_names, running_server


def expect_clone(source, reader, filler, cloned, found):
    clone = call("POST", source + "/clone", {"client_id": reader}, 201)
    expected = cloned * (MAX_TEXT // len(filler.encode()))
    assert [part["text"].rstrip() for part in clone["parts"]] == [expected.rstrip()] * MAX_PARTS, filler
    assert sorted(flag["found"] for flag in clone["flags"]) == sorted(found * MAX_PARTS), filler


def largest_respelled_names(apex):
    morgan = new_client("J.P. Morgan")
    new_client("WH Smith")
    filler = "JP Morgan’s plan for W.H. Smith. "
    clone = call("POST", full_proposal(morgan, filler, "") + "/clone", {"client_id": apex}, 201)
    expected = filler.replace("JP Morgan", "Apex") * (MAX_TEXT // len(filler.encode()))
    assert [part["text"].rstrip() for part in clone["parts"]] == [expected.rstrip()] * MAX_PARTS
    assert [flag["found"] for flag in clone["flags"]] == ["W.H. Smith"] * MAX_PARTS
    call("POST", "/proposals/%d/release" % clone["id"], {"revision": 1}, 409)


def largest_parts_of_longer_words(apex):
    ford = new_client("Ford", ["3M", "H&S"])
    details = [{"label": "note", "text": text} for text in ["Don", "Neil", "400", "15%"]]
    call("PATCH", f"/clients/{ford}", {"details": details})
    call("PATCH", f"/clients/{apex}", {"details": [{"label": "note", "text": "Z"}]})
    call("POST", "/staff", {"name": "Emma Ford", "role": "consultant"}, 201)

    kept = "Don't let O'Neil or Emma Ford put Hands on 400,000 by 15 March, "
    for filler, cloned, found, price in [
        (kept + "Don of H&S. ", kept + "Z of Apex. ", ["Neil", "Ford", "400", "15"], None),
        ("Fee 11,001.3M for 3M on 12 M&A, £900,000 K. Patel. ", "Fee [price] for Apex on 12 M&A, £[price] K. Patel. ", ["[price]"], 1),
        ("400,", "400,", ["400"], None),  # This makes one number, with as many groups as a text can hold.
        ("Don't'", "Don't'", [], None),  # And this makes one word.
        ("O'Neil3M400 ", "O'Neil3M400 ", ["Neil", "3M", "400"], None),
    ]:
        expect_clone(full_proposal(ford, filler, "", price=price), apex, filler, cloned, found)


with running_server():
    apex = new_client("Apex")
    register_many_names()
    largest_respelled_names(apex)
    largest_parts_of_longer_words(apex)
