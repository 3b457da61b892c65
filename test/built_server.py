"""Starts the built server for a script, and calls it as its duty officer."""
import contextlib
import http.client
import json
import os
import subprocess
import time

PORT = int(os.environ["PORT"])
EMAIL, PASSWORD = "officer@example.com", "a-long-password"


class Officer:
    """A connection of its own, which is signed in."""

    def __init__(self):
        self.connection = http.client.HTTPConnection("127.0.0.1", PORT, timeout=60)
        self.headers = {"content-type": "application/json", "origin": f"http://127.0.0.1:{PORT}"}
        self.call("account/sign_in", email=EMAIL, password=PASSWORD)

    def request(self, method, path, body=None):
        self.connection.request(method, path, body, self.headers)
        reply = self.connection.getresponse()
        text = reply.read().decode("utf-8-sig")
        assert reply.status < 300, f"{path} got {reply.status}: {text}"
        if cookie := reply.getheader("set-cookie"):
            self.headers["cookie"] = cookie.split(";")[0]
        return text

    def call(self, export, **arguments):
        return json.loads(self.request("POST", f"/_calls/{export}", json.dumps(arguments)) or "null")


def sign_in_once_started():
    for _ in range(300):
        try:
            return Officer()
        except ConnectionError:
            time.sleep(0.1)
    raise TimeoutError("the server didn't start")


@contextlib.contextmanager
def running_server():
    """Gives its officer, and stops it afterward."""
    settings = {"ADMIN_EMAIL": EMAIL, "ADMIN_PASSWORD": PASSWORD}
    with open("server.log", "w") as log:
        server = subprocess.Popen([os.environ["PROGRAM"]], env=os.environ | settings, stderr=log)
    try:
        yield sign_in_once_started()
    finally:
        server.terminate()
        server.wait()
