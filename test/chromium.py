"""Drives Chromium through its DevTools pipe, for what Stet's page tests can't do."""
import base64
import fcntl
import functools
import http.server
import json
import os
import select
import shutil
import signal
import subprocess
import threading
import time

PATIENCE = 60


def serve():
    """Serves the built site until the script ends, and gives its address."""
    class Quiet(http.server.SimpleHTTPRequestHandler):
        def log_message(self, *_):
            pass

    handler = functools.partial(Quiet, directory=os.environ["SITE"])
    server = http.server.ThreadingHTTPServer(("127.0.0.1", 0), handler)
    threading.Thread(target=server.serve_forever, daemon=True).start()
    return f"http://127.0.0.1:{server.server_port}/"


class Browser:
    def __init__(self, profile):
        program = os.environ.get("CHROME_PATH") or os.environ.get("CHROME") or shutil.which("chromium")
        commands, self.commands = os.pipe()
        self.replies, replies = os.pipe()

        # Chromium reads commands from descriptor 3, and answers on 4.
        def connect():
            spares = [fcntl.fcntl(end, fcntl.F_DUPFD, 5) for end in (commands, replies)]
            os.dup2(spares[0], 3)
            os.dup2(spares[1], 4)

        self.process = subprocess.Popen(
            [program, "--headless", "--no-sandbox", "--remote-debugging-pipe", "--no-first-run",
             "--disable-background-networking", "--lang=en-US", f"--user-data-dir={profile}"],
            preexec_fn=connect, close_fds=False, start_new_session=True,
            stdout=subprocess.DEVNULL, stderr=subprocess.DEVNULL,
        )
        os.close(commands)
        os.close(replies)
        self.sent, self.unread = 0, b""

    def __enter__(self):
        return self

    def __exit__(self, *_):
        """Kills the browser, as a crash would."""
        os.killpg(self.process.pid, signal.SIGKILL)
        self.process.wait()
        os.close(self.commands)
        os.close(self.replies)

    def call(self, method, session=None, **params):
        self.sent += 1
        message = {"id": self.sent, "method": method, "params": params}
        if session:
            message["sessionId"] = session
        os.write(self.commands, json.dumps(message).encode() + b"\0")
        while True:
            while b"\0" not in self.unread:
                assert select.select([self.replies], [], [], PATIENCE)[0], f"no answer to {method}"
                more = os.read(self.replies, 1 << 20)
                assert more, "Chromium has stopped"
                self.unread += more
            text, self.unread = self.unread.split(b"\0", 1)
            reply = json.loads(text)
            if reply.get("id") == self.sent:
                assert "error" not in reply, (method, reply["error"])
                return reply["result"]


class Tab:
    def __init__(self, browser):
        target = browser.call("Target.createTarget", url="about:blank")["targetId"]
        session = browser.call("Target.attachToTarget", targetId=target, flatten=True)["sessionId"]
        self.call = functools.partial(browser.call, session=session)

    def run(self, script):
        answer = self.call("Runtime.evaluate", expression=script, returnByValue=True, awaitPromise=True)
        assert "exceptionDetails" not in answer, answer["exceptionDetails"]
        return answer["result"].get("value")

    def wait_for(self, condition):
        deadline = time.monotonic() + PATIENCE
        while not self.run(f"Boolean({condition})"):
            assert time.monotonic() < deadline, f"never true: {condition}"
            time.sleep(0.05)

    def visit(self, address):
        self.call("Page.navigate", url="about:blank")
        self.wait_for("!document.querySelector('.cell')")
        self.call("Page.navigate", url=address)
        self.wait_for("document.querySelector('.cell') && !location.hash")

    def texts(self, selector):
        return self.run(f"[...document.querySelectorAll({selector!r})].map(it => it.textContent.trim())")

    def click(self, selector):
        self.wait_for(f"document.querySelector({selector!r})")
        self.run(f"document.querySelector({selector!r}).click()")


def link(title, tiles, moves):
    """The end of a Share link to a hand that South opens."""
    picked = [{"high": int(tile[0]), "low": int(tile[1])} for tile in tiles.split()]
    draft = {"title": title, "names": [""] * 4, "picked": picked, "opener": "south", "moves": moves}
    packed = json.dumps({"draft": draft, "disputes": [], "turned_up": []})
    return "#" + base64.urlsafe_b64encode(packed.encode()).decode().rstrip("=")
