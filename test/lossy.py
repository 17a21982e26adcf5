"""What the scripts about lost packets share. A scene can't show these, since its network resends nothing."""
import contextlib
import ctypes
import multiprocessing
import os
import pathlib
import socket
import ssl
import struct
import subprocess
import sys
import time

import service
from service import Handler, Platform, RecordingRunner, Team, wait_until

SO_ATTACH_FILTER = 26
ANY_SIZE = 1 << 20


def drop_packets(sock, larger_than):
    # In BPF: load the packet's length, compare it, and return how much of the packet to keep.
    steps = [(0x80, 0, 0, 0), (0x25, 0, 1, larger_than), (0x06, 0, 0, 0), (0x06, 0, 0, ANY_SIZE)]
    program = ctypes.create_string_buffer(b"".join(struct.pack("HBBI", *step) for step in steps))
    sock.setsockopt(socket.SOL_SOCKET, SO_ATTACH_FILTER, struct.pack("HP", len(steps), ctypes.addressof(program)))


class KeepAliveHandler(Handler):
    protocol_version = "HTTP/1.1"

    def handle(self):
        with contextlib.suppress(OSError):  # The server may have given the connection up.
            super().handle()


class LossyRunner(RecordingRunner):
    """A runner that keeps its connections open. `puts` has the time at which each PUT arrived."""

    def __init__(self, scheme):
        super().__init__(port=0)
        self.RequestHandlerClass = KeepAliveHandler
        self.puts, self.connections = [], []
        if scheme == "https":
            self.use_tls()

    def use_tls(self):
        command = "openssl req -x509 -nodes -newkey ec -pkeyopt ec_paramgen_curve:P-256 -subj /CN=runner"
        command += " -addext subjectAltName=IP:127.0.0.1 -addext basicConstraints=critical,CA:FALSE"
        subprocess.run(f"{command} -keyout key.pem -out runner.pem".split(), check=True, capture_output=True)
        context = ssl.SSLContext(ssl.PROTOCOL_TLS_SERVER)
        context.load_cert_chain("runner.pem", "key.pem")
        self.socket = context.wrap_socket(self.socket, server_side=True, do_handshake_on_connect=False)
        self.settings["RUNNER_URL"] = f"https://127.0.0.1:{self.server_port}"
        self.settings["SSL_CERT_FILE"] = os.path.abspath("runner.pem")

    def process_request(self, connection, address):
        with self.lock:
            self.connections.append(connection)
        super().process_request(connection, address)

    def close_request(self, connection):
        with self.lock:
            self.connections.remove(connection)
        super().close_request(connection)

    def run_once(self, job_id, body):
        self.puts.append(time.monotonic())
        super().run_once(job_id, body)

    def lose_packets(self, on_new_connections=True, larger_than=0):
        with self.lock:
            for sock in self.connections + [self.socket] * on_new_connections:
                drop_packets(sock, larger_than)

    def heal(self):
        self.lose_packets(larger_than=ANY_SIZE)

    def has_put_since(self, moment):
        return any(moment <= put for put in self.puts)


class LossyPlatform(Platform):
    """A platform with a `LossyRunner`, half a second after a first job of the class `a` has ended."""

    def __init__(self, scheme="http"):
        super().__init__(LossyRunner(scheme))

    def __enter__(self):
        super().__enter__()
        self.team = Team.found("ann", ["a"])
        self.team.submit("a", "first")
        self.wait_for("job_succeeded")
        time.sleep(0.5)
        return self

    def heard(self):
        return [event["kind"] for event in self.team.events()]

    def wait_for(self, kind):
        wait_until(lambda: kind in self.heard(), f"the team heard {kind}")

    def wait_till(self, moment):
        while time.monotonic() < moment:
            self.team.show("a")  # This keeps the connection to the server open.
            time.sleep(0.1)

    def is_x_held(self):
        """Waits until `x` is held or has ended, and says which."""
        wait_until(lambda: "job_held" in self.heard() or not self.team.show("a")["running"], "x gave up its worker")
        return "job_held" in self.heard()

    def expect_x_to_run_once(self):
        wait_until(lambda: self.team.show("a")["succeeded"] == 2, "x succeeded")
        assert self.runner.began == ["first", "x"], self.runner.began


def side_by_side(cases):
    """Runs each (function, arguments…) in a process of its own, with its own folder and port."""
    if sys.platform != "linux":
        pathlib.Path(os.environ["SKIP_FILE"]).write_text("It takes Linux to drop a socket's packets.")
        return

    def run(number, check, *arguments):
        os.mkdir(str(number))
        os.chdir(str(number))
        with socket.socket() as reserved:  # The server can listen at this port, and nobody else is given it.
            reserved.setsockopt(socket.SOL_SOCKET, socket.SO_REUSEADDR, 1)
            reserved.bind(("127.0.0.1", 0))
            service.PORT = reserved.getsockname()[1]
            check(*arguments)

    fork = multiprocessing.get_context("fork").Process
    runs = [fork(target=run, args=(n, *case), name=f"{case[0].__name__}{case[1:]}") for n, case in enumerate(cases)]
    for each in runs:
        each.start()
    for each in runs:
        each.join()
    failed = [each.name for each in runs if each.exitcode != 0]
    assert not failed, f"{len(failed)} of {len(runs)} cases failed: {failed}"
