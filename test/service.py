"""Starts the built server and calls it, for the scripts here and in slow/."""
import http.client, json, os, select, socket, subprocess, tempfile, threading, time

PASSWORD = "a long password"
MAX_OBJECTS = 1_000_000
MAX_SNAPSHOT_BYTES = 128 << 20


class Server:
    """Runs `program` on an empty data folder, for the length of a `with` block."""

    def __init__(self, program, log=None, **settings):
        self.program, self.log = program, log
        self.port = int(os.environ.get("PORT") or unused_port())
        self.folder = tempfile.TemporaryDirectory()
        self.data = f"{self.folder.name}/data"
        self.settings = {**os.environ, **settings, "PORT": str(self.port), "DATA": self.data}

    def __enter__(self):
        self.start()
        return self

    def __exit__(self, *_):
        self.kill()
        self.folder.cleanup()

    def start(self):
        self.process = subprocess.Popen([self.program], env=self.settings, stdout=subprocess.PIPE, stderr=self.log)
        assert self.process.stdout.readline(), "the server didn't start"

    def kill(self):
        self.process.kill()
        self.process.wait()

    def stop(self):
        self.process.terminate()
        assert self.process.wait(30) == 0, "the server didn't stop cleanly"

    def sign_up(self, name):
        reply = Client(self.port).call("POST", "/join", {"name": name, "password": PASSWORD})
        return Client(self.port, reply["token"])


def unused_port():
    with socket.create_server(("127.0.0.1", 0)) as unused:
        return unused.getsockname()[1]


class Client:
    """Threads may share a client, since each gets its own connection."""

    def __init__(self, port, token=None):
        self.port, self.token, self.thread = port, token, threading.local()

    def connection(self):
        if not hasattr(self.thread, "connection"):
            self.thread.connection = http.client.HTTPConnection("127.0.0.1", self.port, timeout=120)
        connection = self.thread.connection

        # An idle connection is only readable if the server has closed it. The next request reopens it.
        if connection.sock and select.select([connection.sock], [], [], 0)[0]:
            connection.close()
        return connection

    def send(self, method, path, body=None):
        """Returns the reply's status and bytes. A body is a dict for JSON, or else CSV."""
        headers = {"authorization": f"Bearer {self.token}"} if self.token else {}
        if isinstance(body, dict):
            body, headers["content-type"] = json.dumps(body), "application/json"
        elif body:
            headers["content-type"] = "text/csv"
        connection = self.connection()
        connection.request(method, path, body, headers)
        reply = connection.getresponse()
        return reply.status, reply.read()

    def fetch(self, method, path, body=None):
        """Returns the bytes of a reply that has to succeed."""
        status, contents = self.send(method, path, body)
        assert status < 300, (method, path, status, contents)
        return contents

    def call(self, method, path, body=None):
        """The same, read as JSON."""
        return json.loads(self.fetch(method, path, body) or "null")

    def create_team(self):
        """Returns the team's path, as the next two do a plan's."""
        return "/teams/" + self.call("POST", "/teams", {"name": "runtime"})["id"]

    def upload(self, team, snapshot, budget, max_age):
        reply = self.call("POST", f"{team}/plans?budget_bytes={budget}&max_age={max_age}", snapshot)
        return f"{team}/plans/{reply['id']}"

    def replan(self, plan, query):
        return plan.rsplit("/", 1)[0] + "/" + self.call("POST", f"{plan}/replan?{query}")["id"]

    def finished(self, plan, seconds=300):
        """Waits until the plan has an outcome, and returns it."""
        deadline = time.monotonic() + seconds
        while (shown := self.call("GET", plan))["status"] == "planning":
            assert time.monotonic() < deadline, f"{plan} wasn't finished in time"
            time.sleep(0.1)
        return shown
