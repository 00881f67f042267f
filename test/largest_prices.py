#!/usr/bin/env python3
"""Runs the built server on the largest proposals in which a clone has to find and blank prices."""
import sys

sys.dont_write_bytecode = True
from calls import MAX_PARTS, MAX_TEXT, call, full_proposal, new_client, register_many_names, running_server


def largest_fee_sections(acme, apex):
    rate = "Acme (£) | Bank of Town 101 | 120,000\n"
    for filler, cloned in [
        (rate, "Apex (£) | Bank of Town 101 | [price]\n"),
        ("1-", "1-"),  # This makes one range, with as many numbers as a text can hold.
        ("£ a ", "£ a "),
    ]:
        source = full_proposal(acme, filler, "", heading="Fees (£)")
        clone = call("POST", source + "/clone", {"client_id": apex}, 201)
        count = MAX_TEXT // len(filler.encode())
        assert [part["text"].rstrip(" ") for part in clone["parts"]] == [(cloned * count).rstrip(" ")] * MAX_PARTS

    outgrown = call("POST", full_proposal(acme, "950|", "", heading="Fees (£)") + "/clone", {"client_id": apex}, 409)
    assert outgrown["code"] == "too_long"


def largest_addresses():
    previous = call("POST", "/clients", {"name": "Umbrella", "address": "140 Mill Road"}, 201)["id"]
    new = call("POST", "/clients", {"name": "Wonka", "address": "9 Elm St"}, 201)["id"]
    filler = "£5,000 to 140 Mill Road, "
    clone = call("POST", full_proposal(previous, filler, "") + "/clone", {"client_id": new}, 201)
    expected = "£[price] to 9 Elm St, " * (MAX_TEXT // len(filler.encode()))
    assert [part["text"].rstrip() for part in clone["parts"]] == [expected.rstrip()] * MAX_PARTS


def largest_standard_sections(apex):
    hooli = call("POST", "/clients", {"name": "Hooli", "contact": "Jo Bloggs"}, 201)["id"]
    filler = "Hooli and Jo Bloggs paid [client contact] 120,000. "
    source = full_proposal(hooli, filler, "", heading="Fees (£)", is_standard=True)
    clone = call("POST", source + "/clone", {"client_id": apex}, 201)
    expected = filler.replace("120,000", "[price]") * (MAX_TEXT // len(filler))
    assert [(part["is_standard"], part["text"].rstrip()) for part in clone["parts"]] == [(True, expected.rstrip())] * MAX_PARTS
    found = sorted(flag["found"] for flag in clone["flags"])
    assert found == sorted(["Hooli", "Jo Bloggs", "[client contact]", "[price]"] * MAX_PARTS)

    path = "/proposals/%d" % clone["id"]
    last = clone["parts"][-1]
    assert call("PATCH", f"{path}/parts/{last['id']}", {"is_standard": False}) == {**last, "is_standard": False}
    call("POST", path + "/release", {"revision": 2}, 409)


with running_server():
    acme, apex = new_client("Acme"), new_client("Apex")
    register_many_names()
    largest_fee_sections(acme, apex)
    largest_addresses()
    largest_standard_sections(apex)
