#!/usr/bin/env python3
"""Deletes an account that's alone in many full teams, while someone else goes on saving.

It takes a few minutes. Run it after `stet build`, as `slow/delete_account.py tmp/main`.
"""
import concurrent.futures, http.client, json, os, socket, subprocess, sys, tempfile, time

TEAMS = 20
PLANS_PER_TEAM = 5_000
PASSWORD = "a long password"

with socket.create_server(("127.0.0.1", 0)) as unused:
    PORT = unused.getsockname()[1]


class Client:
    def __init__(self, token=None):
        self.token = token
        self.connection = http.client.HTTPConnection("127.0.0.1", PORT, timeout=120)

    def call(self, method, path, body=None):
        headers = {"authorization": f"Bearer {self.token}"} if self.token else {}
        if isinstance(body, dict):
            body, headers["content-type"] = json.dumps(body), "application/json"
        self.connection.request(method, path, body, headers)
        reply = self.connection.getresponse()
        text = reply.read()
        assert reply.status < 300, (method, path, reply.status, text)
        return json.loads(text or "null")

    def create_team(self):
        return "/teams/" + self.call("POST", "/teams", {"name": "runtime"})["id"]


def sign_up(name):
    return Client().call("POST", "/join", {"name": name, "password": PASSWORD})["token"]


def create_full_team(token):
    client = Client(token)
    team = client.create_team()
    for budget in range(1, PLANS_PER_TEAM + 1):
        plan = client.call("POST", f"{team}/plans?budget_bytes={budget}&max_age=1", "start,end,tag,age\n0,1,1,0\n")
    while client.call("GET", f"{team}/plans/{plan['id']}")["status"] == "planning":
        time.sleep(0.1)
    return team


def seconds_for(action):
    start = time.monotonic()
    action()
    return time.monotonic() - start


def has_snapshots(folder):
    # The server keeps one file of its own there.
    return sum(len(names) for _, _, names in os.walk(folder)) > 1


with tempfile.TemporaryDirectory() as folder:
    settings = {**os.environ, "PORT": str(PORT), "DATA": f"{folder}/data"}
    server = subprocess.Popen([sys.argv[1]], env=settings, stdout=subprocess.PIPE, stderr=subprocess.DEVNULL)
    try:
        assert server.stdout.readline(), "the server didn't start"
        token = sign_up("ann")
        with concurrent.futures.ThreadPoolExecutor(TEAMS) as pool:
            teams = list(pool.map(create_full_team, [token] * TEAMS))

        ann, bo = Client(token), Client(sign_up("bo"))
        one_team = seconds_for(lambda: ann.call("DELETE", teams[0]))
        ann.call("DELETE", "/me", {"password": PASSWORD})

        longest, deadline = 0, time.monotonic() + 180
        while has_snapshots(f"{folder}/data/blobs"):
            assert time.monotonic() < deadline, "the account's snapshots weren't deleted"
            for _ in range(100):
                longest = max(longest, seconds_for(lambda: bo.call("DELETE", bo.create_team())))

        print(f"deleting one team took {one_team:.2f} s, and Bo waited {longest:.2f} s at most")
        assert longest < 8 * one_team, "Bo waited for many teams to be deleted"
    finally:
        server.kill()
        server.wait()
