#!/usr/bin/env python3
"""Runs the built server on the longest case studies, biographies and comments."""
import sys

sys.dont_write_bytecode = True
from calls import MAX_PARTS, MAX_TEXT, call, new_client, new_proposal, register_many_names, running_server


def largest_library(acme):
    text = "\x01" * MAX_TEXT  # Each of these takes six bytes in JSON.
    study = {"heading": "é" * 200, "text": text, "anonymous_heading": "é" * 200, "anonymous_text": text}
    source = new_proposal(acme)
    for _ in range(MAX_PARTS):
        added = call("POST", "/case-studies", {"client_id": acme, **study}, 201)
        call("POST", source + "/case-studies", {"case_study_id": added["id"]}, 201)
        call("POST", source + "/comments", {"text": text}, 201)
        call("POST", "/staff", {"name": "Ann", "role": "consultant", "biography": text}, 201)

    for path in ["/case-studies", "/staff", "/clients", source + "/comments"]:
        assert len(call("GET", path)["items"]) == 100
    assert len(call("GET", source)["parts"]) == MAX_PARTS
    assert len(call("POST", source + "/clone", {"client_id": acme}, 201)["parts"]) == MAX_PARTS


with running_server():
    acme = new_client("Acme")
    register_many_names()
    largest_library(acme)
