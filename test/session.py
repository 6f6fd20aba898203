#!/usr/bin/env python3
"""Drives the built broker over real sockets."""
import os
import socket
import subprocess

PORT = int(os.environ["PORT"])
with open("designers", "w") as file:
    file.write("ann 0 the-secret-token-of-ann\n")

command = [os.environ["PROGRAM"], "--listen", f"127.0.0.1:{PORT}", "--designers", "designers", "--data", "data"]
server = subprocess.Popen(command, stdout=subprocess.PIPE)
try:
    assert server.stdout.readline().startswith(b"listening")
    ann = socket.create_connection(("127.0.0.1", PORT), timeout=60).makefile("rw")
    largest = " ".join([",".join(["102040"] * 64)] * 64)
    ann.write(f"HELLO the-secret-token-of-ann\nDRAFT 2027-09-14 {largest}\n")
    ann.flush()
    assert [ann.readline(), ann.readline()] == ["OK ann\n", "OK\n"]
    server.terminate()
    assert server.wait(10) == 0
finally:
    server.kill()
