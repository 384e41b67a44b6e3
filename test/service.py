"""What the scripts share: starting the built server, and calling it."""
import http.client
import json
import os
import subprocess

CHAIR, PASSWORD = "almaz", "a long password"

connection = http.client.HTTPConnection("127.0.0.1", int(os.environ["PORT"]), timeout=60)


def start():
    settings = {**os.environ, "CHAIR_NAME": CHAIR, "CHAIR_PASSWORD": PASSWORD}
    server = subprocess.Popen([os.environ["PROGRAM"]], env=settings, stdout=subprocess.PIPE)
    assert server.stdout.readline(), "the server didn't start"
    connection.close()  # The next call opens it again.
    return server


class Client:
    def __init__(self, name=CHAIR, path="/login"):
        self.headers = {"content-type": "application/json"}
        account = self.call(200, path, {"name": name, "password": PASSWORD})
        self.id = account["id"]
        self.headers["authorization"] = "Bearer " + account["token"]

    def call(self, status, path, body=None, method=None):
        data = body and json.dumps(body, ensure_ascii=False).encode()
        connection.request(method or ("POST" if body else "GET"), path, data, self.headers)
        reply = connection.getresponse()
        content = reply.read()
        assert reply.status == status, (path, reply.status, content[:500])
        return json.loads(content) if content else None

    def add_edition(self, book):
        """Returns the new edition's path."""
        return "/editions/" + self.call(201, "/editions", book)["id"]

    def release(self, edition):
        """Releases the plan as it stands, and returns its report."""
        revision = self.call(200, edition + "/plan")["revision"]
        return self.call(201, edition + "/printings", {"revision": revision})

    def pages(self, edition, printing):
        found, number = [], 1
        while number:
            reply = self.call(200, f"{edition}/printings/{printing}/pages?from={number}&limit=200")
            found += reply["pages"]
            number = reply.get("next")
        return found
