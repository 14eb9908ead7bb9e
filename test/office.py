"""Starts the built server and calls it, for the scripts beside this file."""
import http.cookiejar
import json
import os
import re
import subprocess
import time
import urllib.request

URL = os.environ["URL"]
PASSWORD = "a-long-password"


class Person:
    def __init__(self):
        cookies = urllib.request.HTTPCookieProcessor(http.cookiejar.CookieJar())
        self.browser = urllib.request.build_opener(urllib.request.ProxyHandler({}), cookies)

    def call(self, path, **arguments):
        headers = {"content-type": "application/json", "origin": URL}
        request = urllib.request.Request(f"{URL}/_calls/{path}", json.dumps(arguments).encode(), headers)
        with self.browser.open(request, timeout=30) as reply:
            return json.load(reply)


def signed_in(email):
    person = Person()
    person.call("account/sign_in", email=email, password=PASSWORD)
    return person


class Server:
    def __init__(self, folder):
        self.log_path = f"{folder}/log"
        settings = dict(DATA=f"{folder}/data", SMTP="log", ADMIN_EMAIL="sara@example.com", ADMIN_PASSWORD=PASSWORD)
        with open(self.log_path, "w") as log:
            self.process = subprocess.Popen([os.environ["PROGRAM"]], env=os.environ | settings, stdout=log, stderr=log)

    def __enter__(self):
        return self

    def __exit__(self, *_):
        self.process.kill()
        self.process.wait()

    def wait_for_log(self, pattern, times=1):
        """Returns the pattern's last match, once the log has that many."""
        for _ in range(600):
            with open(self.log_path) as log:
                found = re.findall(pattern, log.read())
            if len(found) >= times:
                return found[-1]
            time.sleep(0.1)
        raise TimeoutError(f"the log never had {pattern}")
