"""Starts the built server for the scripts here, and calls it as the page would."""
import contextlib
import http.client
import json
import os
import re
import subprocess
import time
import uuid
from pathlib import Path

PORT = int(os.environ["PORT"])
PASSWORD = "a-long-password"


def wait_for(find):
    for _ in range(600):
        with contextlib.suppress(ConnectionError):
            if found := find():
                return found
        time.sleep(0.1)
    raise TimeoutError(Path("server.log").read_text()[-2000:])


def post(cookie, path, **arguments):
    headers = {"Content-Type": "application/json", "Cookie": cookie, "Idempotency-Key": uuid.uuid4().hex}
    with contextlib.closing(http.client.HTTPConnection("127.0.0.1", PORT, timeout=60)) as connection:
        connection.request("POST", f"/_calls/{path}", json.dumps(arguments), headers)
        reply = connection.getresponse()
        body = reply.read()
    assert reply.status == 200, (path, reply.status, body)
    return reply, json.loads(body or "null")


def call(cookie, path, **arguments):
    return post(cookie, path, **arguments)[1]


def sign_in(email):
    reply, _ = post("", "account/sign_in", email=email, password=PASSWORD)
    return "; ".join(cookie.split(";")[0] for cookie in reply.headers.get_all("Set-Cookie"))


@contextlib.contextmanager
def running_server():
    """Gives the admin's cookie."""
    settings = {**os.environ, "SMTP": "log", "ADMIN_EMAIL": "admin@example.com", "ADMIN_PASSWORD": PASSWORD}
    with open("server.log", "w") as log:
        server = subprocess.Popen([os.environ["PROGRAM"]], env=settings, stdout=log, stderr=log)
        try:
            yield wait_for(lambda: sign_in("admin@example.com"))
        finally:
            server.terminate()
            server.wait()


def mailed_codes():
    return set(re.findall(r"/reset#([\w.-]+)", Path("server.log").read_text()))


def hire(admin, name, shift):
    """Returns their id and their cookie."""
    email, earlier = f"{name}@example.com", mailed_codes()
    call(admin, "people/invite", name=name, email=email, role="crew", shift=shift)
    code = wait_for(lambda: mailed_codes() - earlier).pop()
    call("", "reset/set_password", code=code, password=PASSWORD)
    person = next(it for it in call(admin, "crew/list") if it["name"] == name)
    return person["id"], sign_in(email)
