"""What the scripts share: running the built server, and calling it."""
import json
import os
import subprocess
import time
import urllib.error
import urllib.request

PASSWORD = "a long password"


class Server:
    """Runs the server for the length of a `with`. Its `editor` is the chief, who has logged in."""

    def __enter__(self):
        self.start()
        try:
            self.editor = sign_in("/login", "chief")
        except BaseException:
            self.kill()
            raise
        return self

    def __exit__(self, *_):
        self.kill()

    def start(self):
        settings = dict(os.environ, ADMIN_NAME="chief", ADMIN_PASSWORD=PASSWORD)
        program = os.environ["PROGRAM"]
        self.process = subprocess.Popen([program], env=settings, stdout=subprocess.PIPE)
        assert self.process.stdout.readline(), "the server didn't start"

    def kill(self):
        self.process.kill()
        self.process.wait()

    def stop(self):
        self.process.terminate()
        assert self.process.wait(20) == 0, "the server didn't stop cleanly"


class Client:
    def __init__(self, token=None):
        self.headers = {"content-type": "application/json"}
        if token:
            self.headers["authorization"] = f"Bearer {token}"

    def call(self, method, path, body=None, status=200):
        """Returns the reply's JSON. Any other status than `status` fails the script."""
        data = None if body is None else json.dumps(body).encode()
        url = os.environ["URL"] + path
        request = urllib.request.Request(url, data, self.headers, method=method)
        try:
            reply = urllib.request.urlopen(request, timeout=300)
        except urllib.error.HTTPError as refusal:
            reply = refusal
        text = reply.read().decode()
        assert reply.status == status, f"{method} {path}: {reply.status} {text[:300]}"
        return json.loads(text) if text else None

    def timed(self, label, *request):
        began = time.monotonic()
        reply = self.call(*request)
        print(f"{label}: {time.monotonic() - began:.3f} s")
        return reply

    def publish(self, code, text, status=201):
        story = {"title": "A story", "text": text}
        return self.call("POST", f"/languages/{code}/stories", story, status)

    def enrol(self, code, **lesson):
        """Enrols a child, records any lesson that's given, and returns her path."""
        child = self.call("POST", "/children", {"name": "Bisi", "language": code}, 201)
        path = f"/children/{child['id']}"
        if lesson:
            self.call("POST", f"{path}/lessons", lesson)
        return path


def sign_in(route, name):
    return Client(Client().call("POST", route, {"name": name, "password": PASSWORD})["token"])


def join(name):
    return sign_in("/join", name)
