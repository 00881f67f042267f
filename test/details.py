#!/usr/bin/env python3
"""Runs the built server on the largest lists of details, and the largest proposals that have them."""
import itertools
import string
import sys

sys.dont_write_bytecode = True
from calls import MAX_PARTS, MAX_TEXT, call, full_proposal, new_client, new_proposal, running_server

MAX_CURRENT, MAX_FORMER = 50, 200
LABELS = ["".join(letters) for letters in itertools.product(string.ascii_lowercase, repeat=3)]


def full_client(name, text_of):
    pairs = [{"label": LABELS[at], "text": text_of(at)} for at in range(MAX_CURRENT + MAX_FORMER)]
    client = new_client(name)
    call("PATCH", f"/clients/{client}", {"details": pairs[:MAX_CURRENT], "former_details": pairs[MAX_CURRENT:]})
    return client


def clone(source, client):
    return call("POST", source + "/clone", {"client_id": client}, 201)


def expect_texts(proposal, filler, cloned):
    expected = cloned * (MAX_TEXT // len(filler.encode()))
    assert [part["text"].rstrip() for part in proposal["parts"]] == [expected.rstrip()] * MAX_PARTS


def swaps_and_flags(apex):
    acme = full_client("Acme", lambda at: "Priya" if at == 0 else f"Project {at} Falcon")
    call("POST", "/staff", {"name": "Priya Shah", "role": "consultant"}, 201)
    filler = "Priya and Priya Shah ran Project 1 Falcon, or project 249 falcon. "
    made = clone(full_proposal(acme, filler, ""), apex)
    expect_texts(made, filler, "A and Priya Shah ran B, or project 249 falcon. ")
    assert [flag["found"] for flag in made["flags"]] == ["project 249 falcon"] * MAX_PARTS

    path = "/proposals/%d/release" % made["id"]
    call("POST", path, {"revision": 1}, 409)
    accept = [str(number) for number in range(90_000)] + ["project 249 falcon"]
    assert call("POST", path, {"revision": 1, "accept": accept})["accepted"] == accept[-1:]


def one_text_under_every_label(apex):
    made = clone(full_proposal(full_client("Globex", lambda at: "Z"), "Z z ", ""), apex)
    expect_texts(made, "Z z ", "A z ")
    assert [flag["found"] for flag in made["flags"]] == ["z"] * MAX_PARTS


def a_blank_for_every_label(apex):
    count = MAX_TEXT // len("[client aaa]")
    made = clone(full_proposal(apex, "".join(f"[client {label}]" for label in LABELS[:count]), ""), apex)
    assert made["parts"][0]["text"].startswith("AB[client aac]")
    assert len(made["flags"]) == (count - 2) * MAX_PARTS


def a_chain_of_full_clients(apex):
    """Each control character takes six bytes in JSON."""
    chain = [full_client(f"Link {link}", lambda at: f"d{link} {at}".ljust(200, "\x01")) for link in range(100)]
    assert len(call("GET", "/clients")["items"]) == 100

    path = new_proposal(chain[0])
    call("PATCH", path, {"title": "D0. 249"})
    for client in chain[1:3] + [apex]:
        path = "/proposals/%d" % clone(path, client)["id"]
    assert [flag["client_id"] for flag in call("GET", path + "/flags")["flags"]] == chain[:1]

    draft = new_proposal(apex)
    call("PATCH", draft, {"title": "Like Link 99"})
    page = call("GET", f"/clients/{chain[99]}/affected-drafts?after={int(draft.split('/')[-1]) - 1}")
    assert [item["is_unchecked"] for item in page["items"]] == [False]


with running_server():
    apex = new_client("Apex")
    call("PATCH", f"/clients/{apex}", {"details": [{"label": "aaa", "text": "A"}, {"label": "aab", "text": "B"}]})
    swaps_and_flags(apex)
    a_blank_for_every_label(apex)
    a_chain_of_full_clients(apex)
    one_text_under_every_label(apex)
