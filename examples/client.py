#!/usr/bin/env python3
"""Sends each line of standard input as a request, and prints each reply.

Usage: TOKEN=… client.py HOST PORT
"""
import json
import os
import socket
import struct
import sys


def ask(stream, request):
    body = request.encode()
    stream.write(struct.pack(">I", len(body)) + body)
    stream.flush()
    header = stream.read(4)
    if len(header) < 4:
        sys.exit("the server closed the connection")
    (size,) = struct.unpack(">I", header)
    print(stream.read(size).decode(), flush=True)


def main():
    if len(sys.argv) != 3 or "TOKEN" not in os.environ:
        sys.exit(__doc__)
    with socket.create_connection((sys.argv[1], int(sys.argv[2]))) as connection:
        stream = connection.makefile("rwb")
        ask(stream, json.dumps({"type": "hello", "token": os.environ["TOKEN"]}))
        for line in sys.stdin:
            if line.strip():
                ask(stream, line)


main()
