#!/usr/bin/env python3
"""Checks which screens the built server draws into its documents. No scene can see that.

A form that's drawn there shows before the script has come. If the signal goes in between, it has no
duty phone and doesn't count up.
"""
from built_server import running_server


def is_drawn(officer, address):
    """A busy server leaves any screen undrawn, so this asks several times."""
    return any("<h1" in officer.request("GET", address) for _ in range(10))


with running_server() as officer:
    mill = officer.call("sections/add", details={"name": "Mill", "from": 0, "to": 1_000})
    officer.call("patrol/claim_section", id=mill)
    officer.call("sightings/report", position=500, kind="leak", severity="critical", note="")

    with_forms = ["/report", "/spots/1", f"/sections/{mill}"]
    others = ["/", "/spots", "/log", "/setup", "/account"]
    drawn = [address for address in with_forms + others if is_drawn(officer, address)]
    assert drawn == others, f"the server drew {drawn}"
