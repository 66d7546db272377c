"""Runs two copies of the built server on one database, and sends them requests."""
import concurrent.futures
import fcntl
import http.client
import json
import os
import secrets
import subprocess
import time

TOKEN = secrets.token_hex(16)
PORTS = [int(os.environ["PORT"]), int(os.environ["PORT"]) + 1]


def run(checks):
    """Starts both copies, calls the checks in order, and stops the copies."""
    servers = [
        subprocess.Popen(
            [os.environ["PROGRAM"]],
            env={**os.environ, "PORT": str(port), "ADMIN_TOKEN": TOKEN},
            stderr=open(f"server-{port}.log", "w"),
        )
        for port in PORTS
    ]
    try:
        eventually(lambda: is_up(0) and is_up(1))
        for check in checks:
            began = time.monotonic()
            check()
            print(f"{check.__name__}: {time.monotonic() - began:.1f} s", flush=True)
    finally:
        for server in servers:
            server.terminate()
            server.wait()


def run_on_every_core(checks):
    """Like `run`, for checks that keep every core busy, or that time the server.

    Scripts run side by side, which would spoil those times, so the ones that call this take turns.
    """
    with open(__file__) as lock:
        fcntl.flock(lock, fcntl.LOCK_EX)
        run(checks)


def is_up(server):
    try:
        call("GET", "/healthz", server=server)
        return True
    except ConnectionError:
        return False


def send(method, path, body=None, server=0, key=None, token=TOKEN):
    connection = http.client.HTTPConnection("127.0.0.1", PORTS[server % 2], timeout=180)
    headers = {"authorization": f"Bearer {token}", "content-type": "application/json"}
    if key is not None:
        headers["idempotency-key"] = key
    connection.request(method, path, None if body is None else json.dumps(body), headers)
    reply = connection.getresponse()
    text = reply.read()
    connection.close()
    return reply, text


def call(method, path, body=None, server=0):
    """Sends a request as the admin, which has to succeed, and returns the reply's JSON."""
    reply, text = send(method, path, body, server)
    assert reply.status in (200, 201, 204), (method, path, reply.status, text)
    return json.loads(text) if text.startswith(b"{") else None


def pages(path, query=""):
    """Yields each page of a list or a history, by following `next`."""
    after = ""
    while after is not None:
        page = call("GET", f"{path}?{query}&after={after}")
        yield page
        after = page.get("next")


def eventually(is_done, seconds=60):
    deadline = time.monotonic() + seconds
    while not is_done():
        assert time.monotonic() < deadline, "it didn't happen in time"
        time.sleep(0.05)


def at_once(work, items):
    with concurrent.futures.ThreadPoolExecutor(16) as pool:
        return list(pool.map(work, items))
