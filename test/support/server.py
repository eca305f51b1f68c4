"""Serves a folder on the loopback address."""
import contextlib
import functools
import http.server
import threading


class Uncached(http.server.SimpleHTTPRequestHandler):
    def end_headers(self):
        # Otherwise the browser's own cache could stand in for the service worker.
        self.send_header("Cache-Control", "no-store")
        super().end_headers()

    def log_message(self, *_):
        pass


@contextlib.contextmanager
def serving(folder):
    handler = functools.partial(Uncached, directory=folder)
    with http.server.ThreadingHTTPServer(("127.0.0.1", 0), handler) as server:
        threading.Thread(target=server.serve_forever, daemon=True).start()
        try:
            yield f"http://127.0.0.1:{server.server_port}"
        finally:
            server.shutdown()
