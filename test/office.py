"""Starts the built server and calls it, for the scripts beside this file."""
import contextlib
import http.cookiejar
import json
import os
import pathlib
import re
import subprocess
import tarfile
import tempfile
import time
import urllib.error
import urllib.request

URL = os.environ["URL"]
PASSWORD = "a-long-password"


class Person:
    def __init__(self):
        cookies = urllib.request.HTTPCookieProcessor(http.cookiejar.CookieJar())
        self.browser = urllib.request.build_opener(urllib.request.ProxyHandler({}), cookies)

    def call(self, path, **arguments):
        headers = {"content-type": "application/json", "origin": URL}
        request = urllib.request.Request(f"{URL}/_calls/{path}", json.dumps(arguments).encode(), headers)
        with self.browser.open(request, timeout=30) as reply:
            return json.load(reply)

    def refusal_of(self, path, **arguments):
        """Returns the message that a call is refused with, and fails if it goes through."""
        try:
            self.call(path, **arguments)
        except urllib.error.HTTPError as refusal:
            return json.load(refusal)["message"]
        raise AssertionError(f"{path} wasn't refused")


def signed_in(email):
    person = Person()
    person.call("account/sign_in", email=email, password=PASSWORD)
    return person


class Server:
    def __init__(self, folder):
        self.log_path = f"{folder}/log"
        self.settings = dict(DATA=f"{folder}/data", SMTP="log", ADMIN_EMAIL="sara@example.com", ADMIN_PASSWORD=PASSWORD)
        self.process = None

    def start(self):
        with open(self.log_path, "w") as log:
            self.process = subprocess.Popen([os.environ["PROGRAM"]], env=os.environ | self.settings, stdout=log, stderr=log)
        self.wait_for_log("ready")

    def kill(self):
        if self.process:
            self.process.kill()
            self.process.wait()

    def restart(self):
        self.kill()
        self.start()

    def wait_for_log(self, pattern, times=1):
        """Returns the pattern's last match, once the log has that many."""
        for _ in range(600):
            with open(self.log_path) as log:
                found = re.findall(pattern, log.read())
            if len(found) >= times:
                return found[-1]
            time.sleep(0.1)
        raise TimeoutError(f"the log never had {pattern}")


@contextlib.contextmanager
def running_server(saved=None):
    """Gives a server that's ready. Its data is new, or from `saved`, an archive beside this file."""
    with tempfile.TemporaryDirectory() as folder:
        if saved:
            with tarfile.open(pathlib.Path(__file__).with_name(saved)) as archive:
                archive.extractall(folder)
        server = Server(folder)
        try:
            server.start()
            yield server
        finally:
            server.kill()
