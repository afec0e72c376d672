"""Lets this folder's scripts run by hand, after `stet build`, as `stet test` runs those in test/."""
import contextlib
import os
import pathlib
import socket
import sys
import tempfile

TOP = pathlib.Path(__file__).resolve().parent.parent
sys.path.append(str(TOP / "test"))
os.environ.setdefault("PROGRAM", str(TOP / "tmp" / "main"))


@contextlib.contextmanager
def new_data_and_port():
    with socket.create_server(("127.0.0.1", 0)) as listener:
        port = listener.getsockname()[1]
    with tempfile.TemporaryDirectory() as folder:
        os.environ.update(DATA=folder, PORT=str(port), URL=f"http://127.0.0.1:{port}")
        yield
