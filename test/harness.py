"""What the scripts share: two copies of the built server on one database, and ways to call them."""
import contextlib
import datetime
import http.client
import json
import os
import subprocess
import time

ADMIN = "a token that is only for this test"
PORTS = [int(os.environ["PORT"]), int(os.environ["PORT"]) + 1]
TODAY = datetime.datetime.now(datetime.timezone.utc).date()


def call(method, path, body=None, token=ADMIN, port=PORTS[0]):
    connection = http.client.HTTPConnection("127.0.0.1", port, timeout=120)
    headers = {"authorization": f"Bearer {token}", "content-type": "application/json"}
    connection.request(method, path, body and json.dumps(body, default=str), headers)
    reply = connection.getresponse()
    text = reply.read()
    connection.close()
    assert reply.status < 300, (method, path, reply.status, text)
    return json.loads(text) if reply.getheader("content-type", "").startswith("application/json") else None


def add(path, **fields):
    return {"id": call("POST", path, fields)["id"], **fields}


def sql(statement, rows=()):
    lines = "".join("\t".join(map(str, row)) + "\n" for row in rows)
    command = ["psql", "-qAt", os.environ["DATABASE_URL"], "-c", statement]
    return subprocess.run(command, input=lines, text=True, check=True, stdout=subprocess.PIPE).stdout


def wait_until_up(port):
    for _ in range(600):
        try:
            return call("GET", "/sites", port=port)
        except ConnectionError:
            time.sleep(0.1)
    raise TimeoutError("the server didn't start")


@contextlib.contextmanager
def two_servers(cores=None):
    """With `cores`, each may use only that many of the machine's."""
    cpus = sorted(os.sched_getaffinity(0))[:cores]
    servers = [
        subprocess.Popen([os.environ["PROGRAM"]], env={**os.environ, "PORT": str(port), "ADMIN_TOKEN": ADMIN},
                         preexec_fn=lambda: os.sched_setaffinity(0, cpus))
        for port in PORTS
    ]
    try:
        for port in PORTS:
            wait_until_up(port)
        yield
    finally:
        for server in servers:
            server.terminate()
            server.wait()
