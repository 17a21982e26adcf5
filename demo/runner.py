#!/usr/bin/env python3
"""A stand-in for the platform's runner, whose only work is to print each job."""
import json
import os
import threading
from http.server import BaseHTTPRequestHandler, ThreadingHTTPServer
from urllib.parse import urlsplit


class Runner(ThreadingHTTPServer):
    request_queue_size = 512

    def __init__(self, port, token, work):
        super().__init__(("127.0.0.1", port), Handler)
        self.token, self.work = token, work
        self.outcomes = {}  # by job id, and None while the job runs
        self.lock = threading.Lock()

    def run_once(self, job_id, body):
        with self.lock:
            if job_id in self.outcomes:
                return
            self.outcomes[job_id] = None
        try:
            self.work(json.loads(body))  # A job that can't be read fails, or it would never end.
            self.outcomes[job_id] = "succeeded"
        except Exception:
            self.outcomes[job_id] = "failed"


class Handler(BaseHTTPRequestHandler):
    def do_PUT(self):
        self.answer(self.rfile.read(int(self.headers["content-length"])))

    def do_GET(self):
        self.answer(None)

    def answer(self, body):
        if self.headers["authorization"] != f"Bearer {self.server.token}":
            return self.reply(401, {})
        job_id = self.path.removeprefix("/jobs/")
        if body is not None:
            self.server.run_once(job_id, body)
        if job_id not in self.server.outcomes:
            return self.reply(404, {})
        outcome = self.server.outcomes[job_id]
        self.reply(200 if outcome else 202, {"outcome": outcome})

    def reply(self, status, value):
        body = json.dumps(value).encode()
        self.send_response(status)
        self.send_header("content-length", str(len(body)))
        self.end_headers()
        self.wfile.write(body)

    def log_message(self, *_):
        pass


if __name__ == "__main__":
    port = urlsplit(os.environ["RUNNER_URL"]).port
    Runner(port, os.environ["RUNNER_TOKEN"], lambda job: print(job, flush=True)).serve_forever()
