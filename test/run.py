#!/usr/bin/env python3
"""Checks the built server on real sockets and files.

It runs in an empty folder, with the program's path in PROGRAM and a free port in PORT.
"""
import http.client
import json
import os
import subprocess

LOGIN = {"name": "pat", "password": "a long password"}


class Server:
    def __init__(self):
        settings = {"PARTNER_NAME": LOGIN["name"], "PARTNER_PASSWORD": LOGIN["password"]}
        with open("server.log", "a") as log:
            self.process = subprocess.Popen(
                [os.environ["PROGRAM"]], env=os.environ | settings, stdout=subprocess.PIPE, stderr=log
            )
        assert self.process.stdout.readline(), "the server didn't start"
        self.connection = http.client.HTTPConnection("127.0.0.1", int(os.environ["PORT"]))
        self.headers = {"Content-Type": "application/json"}

    def __enter__(self):
        return self

    def __exit__(self, *_):
        self.process.kill()
        self.process.wait()

    def log_in(self):
        self.headers["Authorization"] = "Bearer " + self.call("POST", "/login", LOGIN)["token"]

    def call(self, method, path, body=None, status=200):
        self.connection.request(method, path, body and json.dumps(body), self.headers)
        reply = self.connection.getresponse()
        text = reply.read()
        assert reply.status == status, (method, path, reply.status, text[:500])
        return json.loads(text)


def data_survives_a_kill():
    report = {"code": "vat", "name": "VAT", "frequency": "quarterly", "basis": "calendar_year"}
    report["terms"] = {"deadline": {"days": 20}}
    with Server() as server:
        server.log_in()
        server.call("POST", "/reports", report, 201)

    with Server() as server:
        server.log_in()
        server.call("POST", "/reports", report, 409)
        server.process.terminate()
        assert server.process.wait(10) == 0, "the server didn't stop cleanly"


data_survives_a_kill()
