"""What the scripts share: opening the built page in Chromium, with a probe added to it."""
import json
import os
import queue
import shutil
import signal
import subprocess
import tempfile
import threading
from concurrent.futures import ThreadPoolExecutor
from contextlib import contextmanager
from http.server import SimpleHTTPRequestHandler, ThreadingHTTPServer
from pathlib import Path

FOLDER = Path(__file__).parent
SITE = Path(os.environ["SITE"])
CHROMIUM = os.environ.get("CHROME_PATH") or shutil.which("chromium")


@contextmanager
def served(probe, job=None):
    """Serves the site with the probe added to its page. Gives its origin, and a queue of results."""
    results = queue.Queue()
    page = (SITE / "index.html").read_text().replace("<head>", '<head><script src="/probe"></script>')
    script = (FOLDER / "probe_tools.js").read_text() + (FOLDER / probe / "probe.js").read_text()
    added = {
        "/": ("text/html; charset=utf-8", page),
        "/probe": ("text/javascript", script),
        "/job": ("application/json", json.dumps(job)),
    }

    class Handler(SimpleHTTPRequestHandler):
        def do_GET(self):
            path, _, _ = self.path.partition("?")
            if path not in added:
                return super().do_GET()
            content_type, body = added[path]
            self.send_response(200)
            self.send_header("Content-Type", content_type)
            self.end_headers()
            self.wfile.write(body.encode())

        def do_POST(self):
            results.put(json.loads(self.rfile.read(int(self.headers["Content-Length"]))))

        def log_message(self, *_):
            pass

    server = ThreadingHTTPServer(("127.0.0.1", 0), lambda *args: Handler(*args, directory=SITE))
    threading.Thread(target=server.serve_forever, daemon=True).start()
    try:
        yield f"http://127.0.0.1:{server.server_port}", results
    finally:
        server.shutdown()


@contextmanager
def started(*arguments):
    """Starts Chromium with a new profile, and ends it afterward. Its DevTools pipe, if it's asked
    for one, is the process's standard input and output."""
    with tempfile.TemporaryDirectory(ignore_cleanup_errors=True) as profile:
        # Chromium takes commands on file 3, and replies on file 4.
        browser = subprocess.Popen(
            ["sh", "-c", 'exec "$@" 3<&0 4>&1 </dev/null >/dev/null', "sh",
             CHROMIUM, "--headless", "--no-sandbox", f"--user-data-dir={profile}",
             "--disable-background-networking", *arguments],
            stdin=subprocess.PIPE, stdout=subprocess.PIPE, stderr=subprocess.DEVNULL, start_new_session=True)
        watchdog = threading.Timer(300, os.killpg, [browser.pid, signal.SIGKILL])
        watchdog.start()
        try:
            yield browser
        finally:
            watchdog.cancel()
            os.killpg(browser.pid, signal.SIGKILL)
            browser.wait()


def run(probe, job, address="/"):
    """Gives a job to the probe.js in the folder that `probe` names, and returns its result."""
    with served(probe, job) as (origin, results):
        with started("--autoplay-policy=no-user-gesture-required", origin + address):
            result = results.get(timeout=120)
    assert "error" not in result, result
    return result


@contextmanager
def debugged(probe):
    """Opens a tab, for what a probe can't do by itself. Gives the page's address, and a function
    that sends the tab a command of the DevTools protocol and returns the result."""
    with served(probe) as (origin, _), started("--hide-scrollbars", "--remote-debugging-pipe") as browser:
        session, unread = {}, b""

        def send(method, **params):
            nonlocal unread
            browser.stdin.write(json.dumps({"id": 1, "method": method, "params": params, **session}).encode() + b"\0")
            browser.stdin.flush()
            while True:
                while b"\0" not in unread:
                    more = browser.stdout.read1(1 << 20)
                    assert more, f"Chromium didn't answer {method}"
                    unread += more
                text, _, unread = unread.partition(b"\0")
                if "id" in (reply := json.loads(text)):
                    assert "error" not in reply, reply
                    return reply["result"]

        tab = send("Target.createTarget", url="about:blank")
        session = send("Target.attachToTarget", **tab, flatten=True)
        yield f"{origin}/", send


def run_tests(names, at_once=1):
    """Runs each test among a script's global names."""
    if CHROMIUM is None:
        Path(os.environ["SKIP_FILE"]).write_text("Chromium wasn't found.")
        return
    with ThreadPoolExecutor(at_once) as pool:
        runs = {name: pool.submit(test) for name, test in names.items() if name.startswith("test_")}
        for name, outcome in runs.items():
            outcome.result()
            print(name, "passed")
