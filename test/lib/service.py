"""Starts the built program for a script, and calls it."""
import contextlib
import json
import os
import subprocess
import time
import urllib.error
import urllib.request

TOKEN = "the-sellers-token-for-scripts"


class Server:
    def __init__(self, port):
        self.url = f"http://127.0.0.1:{port}"

    def send(self, method, path, body=None, token=TOKEN):
        request = urllib.request.Request(
            self.url + path,
            method=method,
            data=None if body is None else json.dumps(body).encode(),
            headers={"authorization": f"Bearer {token}", "content-type": "application/json"},
        )
        try:
            reply = urllib.request.urlopen(request, timeout=60)
        except urllib.error.HTTPError as refusal:
            reply = refusal
        with reply:
            return reply.status, json.loads(reply.read() or "null")

    def call(self, method, path, body=None, status=None):
        """Returns the reply, which has to have `status`, or else be a success."""
        began = time.monotonic()
        got, reply = self.send(method, path, body)
        seconds = time.monotonic() - began
        if seconds > 0.1:
            print(f"{seconds:5.1f} s  {method} {path}", flush=True)
        assert got == status if status else got < 300, (method, path, got, reply)
        return reply


@contextlib.contextmanager
def running(copy=0):
    port = int(os.environ["PORT"]) + copy
    settings = dict(os.environ, PORT=str(port), SELLER_TOKEN=TOKEN)
    with open(f"server{copy}.log", "w") as log:
        process = subprocess.Popen([os.environ["PROGRAM"]], env=settings, stderr=log)
    try:
        server = Server(port)
        for _ in range(600):
            assert process.poll() is None, open(log.name).read()
            with contextlib.suppress(OSError):
                urllib.request.urlopen(server.url + "/healthz", timeout=5).close()
                break
            time.sleep(0.1)
        yield server
    finally:
        process.terminate()
        process.wait()
