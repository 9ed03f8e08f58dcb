"""What the scripts share: starting the built server, and calling it."""
import contextlib
import http.client
import json
import os
import subprocess
import time

PNG = b"\x89PNG\r\n\x1a\n"

# Connections that can be used again, each with the time of its last use. Opening one for each
# request would use up the machine's ports.
idle = []


def connect():
    try:
        connection, last_used = idle.pop()
        if time.monotonic() - last_used < 1:
            return connection
    except IndexError:
        pass
    return http.client.HTTPConnection("127.0.0.1", os.environ["PORT"], timeout=120)


def start(**settings):
    idle.clear()
    server = subprocess.Popen(
        [os.environ["PROGRAM"]],
        env=os.environ | settings,
        stdout=subprocess.PIPE,
        stderr=open("server.log", "a"),
    )
    assert server.stdout.readline(), "the server didn't start"
    return server


@contextlib.contextmanager
def serving(**settings):
    server = start(**settings)
    try:
        yield
    finally:
        server.kill()
        server.wait()


class Member:
    """Someone who has signed up or logged in. `send` returns any status, and `call` insists on one."""

    def __init__(self, name, route="/join"):
        self.token = ""
        self.token = self.call("POST", route, {"name": name, "password": "a long password"})["token"]

    def send(self, method, path, body=None, content_type="application/json", key=None):
        if isinstance(body, dict):
            body = json.dumps(body)
        headers = {"content-type": content_type}
        if key:
            headers["idempotency-key"] = key
        if self.token:
            headers["authorization"] = f"Bearer {self.token}"
        connection = connect()
        connection.request(method, path, body, headers)
        reply = connection.getresponse()
        content = reply.read()
        idle.append((connection, time.monotonic()))
        is_json = "json" in reply.getheader("content-type", "")
        return reply.status, json.loads(content) if is_json else content

    def call(self, method, path, body=None, status=200):
        got, content = self.send(method, path, body)
        assert got == status, (method, path, got, str(content)[:300])
        return content

    def add_project(self):
        """Returns its address."""
        return "/projects/" + self.call("POST", "/projects", {"name": "Well 7"}, 201)["id"]

    def add_slide(self, project, columns=1, rows=1, threshold=50):
        """Returns its address."""
        body = {"name": "slide", "columns": columns, "rows": rows, "threshold": threshold}
        return f"{project}/slides/" + self.call("POST", f"{project}/slides", body, 201)["id"]

    def upload(self, slide, depth, scores, image):
        """Returns the status."""
        body = b"".join([
            b'--edge\r\ncontent-disposition: form-data; name="scores"\r\n\r\n', scores.encode(),
            b'\r\n--edge\r\ncontent-disposition: form-data; name="image"; filename="a"\r\n\r\n', image,
            b"\r\n--edge--\r\n",
        ])
        form = "multipart/form-data; boundary=edge"
        return self.send("PUT", f"{slide}/planes/{depth}", body, form)[0]
