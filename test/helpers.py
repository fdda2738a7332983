"""What the scripts share: the built server, a client of it, and studies to send it."""
import collections
import csv
import heapq
import io
import json
import os
import pathlib
import random
import re
import shutil
import subprocess
import sys
import tempfile
import time
import urllib.error
import urllib.request

ROUTERS, LINKS, MAX_COST = 10_000, 50_000, 16_777_215


class Server:
    """The built server, on data of its own. Use it in a `with`.

    `megabytes` limits its memory, and `data` names a folder of test/ that it starts with a copy of.
    """

    def __init__(self, megabytes=None, data=None):
        self.megabytes = megabytes
        self.folder = tempfile.TemporaryDirectory(dir=".")
        self.log_file = pathlib.Path(self.folder.name, "log")
        self.data_folder = pathlib.Path(self.folder.name, "data")
        if data:
            shutil.copytree(pathlib.Path(__file__).parent / data, self.data_folder)

    def __enter__(self):
        self.start()
        return self

    def __exit__(self, failure, *_):
        self.kill()
        if failure:
            print("The server's log ends:", *self.log_file.read_text().splitlines()[-20:], sep="\n", file=sys.stderr)
        self.folder.cleanup()

    def start(self):
        settings = dict(os.environ, DATA=str(self.data_folder))
        if self.megabytes:
            settings["STET_MEMORY"] = f"{self.megabytes}M"
        with self.log_file.open("a") as log:
            self.process = subprocess.Popen([os.environ["PROGRAM"]], stdout=subprocess.PIPE, stderr=log, env=settings)
        assert self.process.stdout.readline(), "the server didn't start: " + self.log_file.read_text()

    def kill(self):
        self.process.kill()
        self.process.wait()

    def restart(self):
        """Kills the server, as a crash would, and starts it on the same data."""
        self.kill()
        self.start()

    def shut_down(self):
        """Asks the server to stop, and returns its exit code."""
        self.process.terminate()
        return self.process.wait(60)

    def megabytes_loaded(self):
        """Returns the memory that the server said it was using, when it last started."""
        call("GET", "/healthz")
        return int(re.findall(r"Data and code now use (\d+) MB", self.log_file.read_text())[-1])

    def peak_megabytes(self):
        status = pathlib.Path(f"/proc/{self.process.pid}/status").read_text()
        return int(re.search(r"VmHWM:\s*(\d+) kB", status)[1]) // 1024

    def check_no_study_was_stopped(self):
        retries = [line for line in self.log_file.read_text().splitlines() if "will be retried" in line]
        assert not retries, retries[0]


def call(method, path, token=None, body=None, content_type="application/json"):
    headers = {"content-type": content_type} if body else {}
    if token:
        headers["authorization"] = f"Bearer {token}"
    request = urllib.request.Request(os.environ["URL"] + path, body, headers, method=method)
    with urllib.request.build_opener(urllib.request.ProxyHandler({})).open(request, timeout=200) as reply:
        return reply.read().decode("utf-8-sig")


def join(name, path="/join"):
    login = json.dumps({"name": name, "password": "a long password"}).encode()
    return json.loads(call("POST", path, body=login))["token"]


def log_in(name):
    return join(name, "/login")


def form(files, outages=None):
    """Returns a form's body, given each file's rows."""
    part = "--part\r\nContent-Disposition: form-data; name="
    body = f'{part}"title"\r\n\r\nCore\r\n'
    if outages:
        body += f'{part}"outages"\r\n\r\n{outages}\r\n'
    for name, rows in files.items():
        text = "\n".join(",".join(map(str, row)) for row in rows)
        body += f'{part}"{name}"; filename="{name}.csv"\r\n\r\n{text}\r\n'
    return (body + "--part--\r\n").encode()


def send_form(token, path, body):
    """Returns the new study's path."""
    reply = call("POST", path, token, body, "multipart/form-data; boundary=part")
    return "/studies/" + json.loads(reply)["id"]


def upload(token, path, files, outages=None):
    return send_form(token, path, form(files, outages))


Refusal = collections.namedtuple("Refusal", ["status", "body"])


def attempt(request, *args):
    """Returns the result of `request(*args)` and None, or None and the server's refusal."""
    try:
        return request(*args), None
    except urllib.error.HTTPError as reply:
        return None, Refusal(reply.code, json.load(reply))


def expect_refusal(status, request, *args):
    """Returns the body of the refusal that `request(*args)` has to get."""
    _, refusal = attempt(request, *args)
    assert refusal and refusal.status == status, refusal or "the request was accepted"
    return refusal.body


def study_files(links, sources, receivers, candidates):
    return {
        "topology": [("from", "to", "cost")] + links,
        "sources": [("set", "router")] + sources,
        "receivers": [("set", "router")] + receivers,
        "candidates": [("candidate", "router")] + candidates,
    }


def statuses(token):
    return {"/studies/" + it["id"]: it["status"] for it in json.loads(call("GET", "/studies", token))["studies"]}


def wait_for(token, path):
    deadline = time.monotonic() + 300
    while (status := json.loads(call("GET", path, token))["status"]) == "queued":
        assert time.monotonic() < deadline, "the study never finished"
        time.sleep(0.05)
    assert status == "done", status


def download(token, path):
    return list(csv.DictReader(io.StringIO(call("GET", path, token))))


def timed(label, action):
    began = time.monotonic()
    result = action()
    print(f"{label}: {time.monotonic() - began:.2f} s", flush=True)
    return result


def costs_from(root, links):
    neighbors = {}
    for a, b, cost in links:
        neighbors.setdefault(a, []).append((b, cost))
        neighbors.setdefault(b, []).append((a, cost))
    costs, waiting = {}, [(0, root)]
    while waiting:
        cost, router = heapq.heappop(waiting)
        if router not in costs:
            costs[router] = cost
            for other, step in neighbors.get(router, []):
                heapq.heappush(waiting, (cost + step, other))
    return costs


def drawn_study(routers, links, sources, receivers, candidates):
    """Returns a connected study. Each source has a set of its own, with that many receivers."""
    rng = random.Random(1)
    numbers = rng.sample(range(2**32), routers)
    ends = {tuple(sorted((numbers[i], rng.choice(numbers[:i])))) for i in range(1, routers)}
    while len(ends) < links:
        ends.add(tuple(sorted(rng.sample(numbers, 2))))
    sets = [f"set{i}".rjust(100, "x") for i in range(sources)]
    return (
        [(a, b, rng.randint(1, MAX_COST)) for a, b in sorted(ends)],
        [(name, rng.choice(numbers)) for name in sets],
        [(name, router) for name in sets for router in rng.sample(numbers, receivers)],
        [(f"rp{i}".rjust(100, "x"), rng.choice(numbers)) for i in range(candidates)],
    )


def largest_study():
    """Returns a study that reaches every limit at once, with one candidate of 100 members."""
    rng = random.Random(1)
    routers = rng.sample(range(2**32), ROUTERS)
    ends = list(zip(routers, routers[1:]))
    ends += [rng.sample(routers, 2) for _ in range(LINKS - len(ends))]
    # Parallel links have their routers in the same order, so no two directions disagree.
    links = [(min(a, b), max(a, b), rng.randint(1, MAX_COST)) for a, b in ends]
    sets = [f"set{i}".ljust(100, "x") for i in range(1_000)]
    sources = [(name, rng.choice(routers)) for name in sets]
    receivers = [(name, router) for name in sets for router in rng.sample(routers, 100)]
    members = rng.sample(routers, 2_000)
    candidates = [("anycast", router) for router in members[:100]]
    candidates += [(f"rp{router}".ljust(100, "x"), router) for router in members[100:]]
    return links, sources, receivers, candidates


def base_study():
    """Returns the ring of src/scenes/samples.tests."""
    links = [(1, 2, 1), (2, 3, 1), (1, 4, 2), (3, 4, 2), (3, 5, 1)]
    return links, [("tv", 1)], [("tv", 3), ("tv", 5)], [("core", 2), ("edge", 4), ("pair", 2), ("pair", 4)]


def ring_study(routers, candidates):
    """Returns a study that has many scores to keep, if it asks for outages."""
    links = [(i, i % routers + 1, 1) for i in range(1, routers + 1)]
    return links, [("tv", 1)], [("tv", min(100, routers))], [(f"c{i}", i % routers + 1) for i in range(candidates)]


def broadcast_study(sets):
    """Returns a study that's large but quick, in which every router receives every set."""
    links = largest_study()[0]
    routers = sorted({router for link in links for router in link[:2]})
    sources = [(f"set{i}", routers[i]) for i in range(sets)]
    receivers = [(name, router) for name, _ in sources for router in routers]
    return links, sources, receivers, [(f"rp{i}", routers[-i]) for i in range(5)]
