"""Starts the built program, and calls it as each role. It needs PROGRAM, PORT and DATABASE_URL."""
import contextlib
import json
import os
import secrets
import subprocess
import time
import urllib.error
import urllib.request

URL = f"http://127.0.0.1:{os.environ['PORT']}"
OPENER = urllib.request.build_opener(urllib.request.ProxyHandler({}))


def client(token):
    """Returns a function that sends a request with this token, and raises unless it succeeds."""

    def call(method, path, body=None, indent=None):
        data = None if body is None else json.dumps(body, default=str, indent=indent).encode()
        headers = {"authorization": f"Bearer {token}", "content-type": "application/json"}
        request = urllib.request.Request(URL + path, data, headers, method=method)
        try:
            with OPENER.open(request, timeout=120) as reply:
                return json.loads(reply.read() or "null")
        except urllib.error.HTTPError as refusal:
            raise AssertionError(f"{method} {path}: {refusal.code} {refusal.read()}") from None

    return call


def wait_until_ready(server, admin):
    for _ in range(600):
        assert server.poll() is None, "the server ended"
        try:
            return admin("GET", "/accounts")
        except OSError:
            time.sleep(0.1)
    raise AssertionError("the server didn't start")


def sign_in(admin, role):
    account = admin("POST", "/accounts", {"name": role, "role": role})
    return client(admin("POST", f"/accounts/{account['id']}/token")["token"])


@contextlib.contextmanager
def running():
    """Gives a hydrologist, an operator and a duty manager."""
    token = secrets.token_hex(16)
    settings = {**os.environ, "ADMIN_TOKEN": token, "TZ": "UTC0"}
    server = subprocess.Popen([os.environ["PROGRAM"]], env=settings)
    try:
        admin = client(token)
        wait_until_ready(server, admin)
        yield [sign_in(admin, role) for role in ("hydrologist", "operator", "duty_manager")]
    finally:
        server.terminate()
        server.wait()
