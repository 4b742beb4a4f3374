"""Starts the built server for a script, and calls it as the admin."""
import json
import os
import subprocess
import time
import urllib.error
import urllib.request

TOKEN = "a-token-for-this-script"


def call(method, path, body=None, status=200):
    data = None if body is None else json.dumps(body).encode()
    headers = {"Authorization": f"Bearer {TOKEN}", "Content-Type": "application/json"}
    request = urllib.request.Request(os.environ["URL"] + path, data, headers, method=method)
    try:
        reply = urllib.request.urlopen(request, timeout=150)
    except urllib.error.HTTPError as refusal:
        reply = refusal
    text = reply.read()
    assert reply.status == status, (method, path, reply.status, text[:300])
    return json.loads(text)


def run_sql(statement):
    subprocess.run(["psql", "-Xq", "-c", statement, os.environ["DATABASE_URL"]], check=True)


def wait_until_up():
    for _ in range(600):
        try:
            return urllib.request.urlopen(os.environ["URL"] + "/healthz", timeout=5)
        except OSError:
            time.sleep(0.1)
    raise TimeoutError("the server didn't start")


def with_server(check):
    with open("server.log", "w") as log:
        server = subprocess.Popen([os.environ["PROGRAM"]], env=os.environ | {"ADMIN_TOKEN": TOKEN}, stderr=log)
    try:
        wait_until_up()
        check()
    except BaseException:
        print("".join(open("server.log").readlines()[-10:]))
        raise
    finally:
        server.terminate()
        server.wait()
