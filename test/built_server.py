"""Starts the built server for a script, and calls its exports."""
import collections
import contextlib
import http.cookiejar
import json
import os
import subprocess
import time
import urllib.error
import urllib.request
import uuid

URL = os.environ["URL"]

cookies = http.cookiejar.CookieJar()
client = urllib.request.build_opener(urllib.request.ProxyHandler({}), urllib.request.HTTPCookieProcessor(cookies))
slowest = collections.defaultdict(float)


def call(export, **arguments):
    headers = {"Content-Type": "application/json", "Idempotency-Key": str(uuid.uuid4()), "Origin": URL}
    request = urllib.request.Request(f"{URL}/_calls/{export}", json.dumps(arguments).encode(), headers)
    start = time.monotonic()
    try:
        reply = client.open(request, timeout=60).read()
    except urllib.error.HTTPError as refusal:
        raise SystemExit(f"{export}: {refusal.code} {refusal.read()}")
    slowest[export] = max(slowest[export], time.monotonic() - start)
    return json.loads(reply or "null")


def wait_for_server():
    for _ in range(300):
        try:
            return client.open(f"{URL}/healthz", timeout=5)
        except OSError:
            time.sleep(0.1)
    raise SystemExit("The server didn't start.")


@contextlib.contextmanager
def signed_in_as_chief():
    """The server runs until the `with` block ends."""
    email, password = "chief@example.com", str(uuid.uuid4())
    settings = {**os.environ, "ADMIN_EMAIL": email, "ADMIN_PASSWORD": password}
    with open("server.log", "w") as log:
        server = subprocess.Popen([os.environ["PROGRAM"]], env=settings, stdout=log, stderr=log)
    try:
        wait_for_server()
        call("account/sign_in", email=email, password=password)
        yield
    finally:
        server.terminate()
        server.wait()
