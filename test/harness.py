"""Starts the built server and talks to it, for the scripts in test/ and slow/. It has no #! line, so
`stet test` doesn't run it as a script."""
import contextlib
import http.client
import json
import os
import subprocess
import threading

PASSWORD = "a long password"
MAX_TEAMS = 6
SMALL_MEMORY = "48M"  # Seven players can fill this in well under a minute.


class Full(Exception):
    """The server answered 507."""


class Client(threading.local):
    """Each thread keeps one connection open, since filling the server takes many requests."""

    def __init__(self):
        self.connection = http.client.HTTPConnection("127.0.0.1", int(os.environ["PORT"]), timeout=60)


client = Client()


@contextlib.contextmanager
def serving(**settings):
    """Runs the server with these environment variables added, and kills it afterward."""
    server = subprocess.Popen(
        [os.environ["PROGRAM"]], env={**os.environ, **settings}, stdout=subprocess.PIPE, stderr=subprocess.DEVNULL
    )
    try:
        assert server.stdout.readline(), "the server didn't start"
        yield server
    finally:
        client.connection.close()  # The next request opens it again.
        server.kill()
        server.wait()


def fetch(token, method, path, body=None):
    """Returns the reply's bytes. A 507 raises Full, and any other refusal fails the script."""
    headers = {"content-type": "application/json"}
    if token:
        headers["authorization"] = f"Bearer {token}"
    client.connection.request(method, path, None if body is None else json.dumps(body).encode(), headers)
    response = client.connection.getresponse()
    content = response.read()
    if response.status == 507:
        raise Full(method, path)
    assert response.status < 300, (method, path, response.status, content[:200])
    return content


def call(token, method, path, body=None):
    """Like `fetch`, but returns the reply's JSON, if it has any."""
    content = fetch(token, method, path, body)
    return json.loads(content) if content else None


def sign_up(name, count):
    """Returns the tokens of `count` new members."""
    return [call(None, "POST", "/join", {"name": f"{name}{n}", "password": PASSWORD})["token"] for n in range(count)]


def log_in(name):
    return call(None, "POST", "/login", {"name": name, "password": PASSWORD})["token"]


def set_out(base, *leaders, team_names=None, **settings):
    """Plans an expedition, gathers its teams and starts it. Returns its path."""
    planned = call(base, "POST", "/expeditions", {"name": "Spring", **settings})
    for n, leader in enumerate(leaders):
        name = team_names[n] if team_names else f"Team {n}"
        call(leader, "POST", "/teams", {"invitation": planned["invitation"], "name": name})
    path = f"/expeditions/{planned['id']}"
    call(base, "POST", f"{path}/start")
    return path


def order(to, goal, turn_around):
    """The body of an order that returns to base camp."""
    return {"to": to, "goal": goal, "turn_around": turn_around, "return_to": "base"}
