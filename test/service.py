"""What the scripts share: starting the built server, and calling it."""
import json
import os
import subprocess
import urllib.error
import urllib.request

CHAIR, PASSWORD = "almaz", "a long password"


def start():
    settings = {**os.environ, "CHAIR_NAME": CHAIR, "CHAIR_PASSWORD": PASSWORD}
    server = subprocess.Popen([os.environ["PROGRAM"]], env=settings, stdout=subprocess.PIPE)
    assert server.stdout.readline(), "the server didn't start"
    return server


class Client:
    def __init__(self, name=CHAIR, path="/login"):
        self.headers = {"content-type": "application/json"}
        account = self.call(200, path, {"name": name, "password": PASSWORD})
        self.id = account["id"]
        self.headers["authorization"] = "Bearer " + account["token"]

    def call(self, status, path, body=None, method=None):
        data = body and json.dumps(body, ensure_ascii=False).encode()
        request = urllib.request.Request(os.environ["URL"] + path, data, self.headers, method=method)
        try:
            reply = urllib.request.urlopen(request, timeout=60)
        except urllib.error.HTTPError as refusal:
            reply = refusal
        assert reply.status == status, (path, reply.status, reply.read(500))
        return None if status == 204 else json.load(reply)
