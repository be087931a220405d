"""Starts the built relay for a script, and plays its delegations."""
import collections
import os
import pathlib
import resource
import socket
import ssl
import subprocess
import time

PORT = int(os.environ["PORT"])


def token_of(name):
    return f"the-secret-token-of-{name}"


class Delegation:
    def __init__(self, connection):
        self.connection = connection
        self.lines = connection.makefile(encoding="utf-8")
        self.unread_news = collections.deque()

    def read_line(self):
        line = self.lines.readline()
        assert line.endswith("\n"), "the relay hung up"
        return line[:-1]

    def ask(self, request):
        """Returns the reply, and keeps any news that comes before it."""
        self.connection.sendall(f"{request}\n".encode())
        while (line := self.read_line()).startswith("news "):
            self.unread_news.append(line)
        return line

    def ask_ok(self, request):
        """Like `ask`, for a request that has to be taken."""
        reply = self.ask(request)
        assert reply.startswith("ok"), (request, reply)
        return reply

    def news_so_far(self):
        """Returns the unread news. A new connection gets all of that before its first reply."""
        self.ask_ok("status")
        return list(self.unread_news)

    def close(self):
        self.lines.close()
        self.connection.close()

    def next_news(self):
        return self.unread_news.popleft() if self.unread_news else self.read_line()

    def skip_to_news(self, is_wanted):
        while not is_wanted(line := self.next_news()):
            pass
        return line


class Stopwatch:
    """Times requests that have to be taken, and keeps the slowest of each kind in seconds."""

    def __init__(self):
        self.slowest = {}

    def ask_ok(self, delegation, request):
        started = time.monotonic()
        reply = delegation.ask_ok(request)
        verb = request.split()[0]
        self.slowest[verb] = max(self.slowest.get(verb, 0), time.monotonic() - started)
        return reply

    def report(self):
        for verb, seconds in self.slowest.items():
            print(f"the slowest {verb} took {seconds:.3f} s")


class Relay:
    """Starts the relay. Use it in a `with`, or call `expect_refusal`."""

    def __init__(self, names, *flags):
        subprocess.run(
            "openssl req -x509 -newkey ec -pkeyopt ec_paramgen_curve:P-256 -nodes -days 1"
            " -subj /CN=localhost -addext subjectAltName=DNS:localhost"
            " -keyout key.pem -out cert.pem".split(),
            check=True,
            capture_output=True,
        )
        roster = ",".join(f"{name}:{token_of(name)}" for name in names)
        tokens = {"DELEGATIONS": roster, "MEDIATOR": token_of("mediator")}
        self._process = subprocess.Popen(
            [os.environ["PROGRAM"], "--listen", f"127.0.0.1:{PORT}", *flags],
            env={**os.environ, **tokens, "TLS_CERT": "cert.pem", "TLS_KEY": "key.pem"},
            stdout=subprocess.PIPE,
        )

    def __enter__(self):
        assert self._process.stdout.readline().startswith(b"listening"), "the relay didn't start"
        return self

    def __exit__(self, *_):
        self._process.terminate()
        try:
            assert self._process.wait(timeout=20) == 0, "the relay didn't stop cleanly"
        finally:
            self._process.kill()

    def expect_refusal(self, exit_code):
        try:
            assert self._process.wait(timeout=60) == exit_code, self._process.returncode
        finally:
            self._process.kill()

    def peak_megabytes(self):
        status = pathlib.Path(f"/proc/{self._process.pid}/status").read_text()
        return int(status.split("VmHWM:")[1].split()[0]) // 1024

    def limit_files(self, size):
        """Stands in for a full disk, by letting it write no file beyond this many bytes."""
        resource.prlimit(self._process.pid, resource.RLIMIT_FSIZE, (size, size))

    def connect(self):
        return socket.create_connection(("127.0.0.1", PORT), timeout=60)

    def dial(self):
        context = ssl.create_default_context(cafile="cert.pem")
        return Delegation(context.wrap_socket(self.connect(), server_hostname="localhost"))

    def sign_in(self, name):
        delegation = self.dial()
        assert delegation.ask(f"hello {token_of(name)}").startswith(f"ok {name} ")
        return delegation
