"""A stand-in for the messaging service, which prints messages in place of delivering them.

    python3 demo/service.py PORT

It stops after ten minutes. test/run.py uses it too.
"""
import json
import sys
import threading
import time
from http.server import BaseHTTPRequestHandler, ThreadingHTTPServer


class Service(ThreadingHTTPServer):
    request_queue_size = 1024

    def __init__(self, port, deliver):
        super().__init__(("127.0.0.1", port), Handler)
        self.deliver = deliver
        self.states = {}
        self.lock = threading.Lock()
        threading.Thread(target=self.serve_forever, daemon=True).start()

    def settle(self, key, message):
        """Returns the key's state, which the first call decides. A withdrawal has no message."""
        with self.lock:
            if key not in self.states:
                self.states[key] = "delivered" if message else "withdrawn"
                if message:
                    self.deliver(message["to"], message["text"])
            return self.states[key]


class Handler(BaseHTTPRequestHandler):
    def do_PUT(self):
        self.answer(json.loads(self.rfile.read(int(self.headers["content-length"]))))

    def do_DELETE(self):
        self.answer(None)

    def answer(self, message):
        state = self.server.settle(self.path.removeprefix("/messages/"), message)
        body = json.dumps({"state": state}).encode()
        try:
            self.send_response(200)
            self.send_header("content-length", str(len(body)))
            self.end_headers()
            self.wfile.write(body)
        except ConnectionError:
            pass  # The caller timed out, and will ask again.

    def log_message(self, *_):
        pass


if __name__ == "__main__":
    Service(int(sys.argv[1]), lambda to, text: print(f"{to}: {text}", flush=True))
    time.sleep(600)
