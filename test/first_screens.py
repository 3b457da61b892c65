#!/usr/bin/env python3
"""Checks which screens the built server draws into its documents. No scene can see that.

A form that's drawn there shows before the script has come. If the signal goes in between, it has no
duty phone and doesn't count up.
"""
import http.client
import json
import os
import subprocess
import time

PORT = int(os.environ["PORT"])
headers = {"content-type": "application/json", "origin": f"http://127.0.0.1:{PORT}"}


def request(method, path, body=None):
    connection = http.client.HTTPConnection("127.0.0.1", PORT, timeout=60)
    connection.request(method, path, body, headers)
    reply = connection.getresponse()
    text = reply.read().decode()
    assert reply.status < 300, f"{path} got {reply.status}: {text}"
    if cookie := reply.getheader("set-cookie"):
        headers["cookie"] = cookie.split(";")[0]
    return text


def call(export, **arguments):
    return json.loads(request("POST", f"/_calls/{export}", json.dumps(arguments)) or "null")


def sign_in_once_started():
    for _ in range(300):
        try:
            return call("account/sign_in", email="officer@example.com", password="a-long-password")
        except ConnectionError:
            time.sleep(0.1)
    raise TimeoutError("the server didn't start")


def is_drawn(address):
    """A busy server leaves any screen undrawn, so this asks several times."""
    return any("<h1" in request("GET", address) for _ in range(10))


settings = {"ADMIN_EMAIL": "officer@example.com", "ADMIN_PASSWORD": "a-long-password"}
with open("server.log", "w") as log:
    server = subprocess.Popen([os.environ["PROGRAM"]], env=os.environ | settings, stderr=log)
try:
    sign_in_once_started()
    mill = call("sections/add", details={"name": "Mill", "from": 0, "to": 1_000})
    call("patrol/claim_section", id=mill)
    call("sightings/report", position=500, kind="leak", severity="critical", note="")

    with_forms = ["/report", "/spots/1", f"/sections/{mill}"]
    others = ["/", "/spots", "/log", "/setup", "/account"]
    drawn = [address for address in with_forms + others if is_drawn(address)]
    assert drawn == others, f"the server drew {drawn}"
finally:
    server.terminate()
    server.wait()
