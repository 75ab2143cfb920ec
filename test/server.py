"""Starts and calls the built server, on real sockets and files, for the scripts in this folder.

Each runs in an empty folder, with the program's path in PROGRAM and a free port in PORT.
"""
import datetime
import http.client
import json
import os
import subprocess

LOGIN = {"name": "pat", "password": "a long password"}


class Server:
    def __init__(self, data="data"):
        settings = {"PARTNER_NAME": LOGIN["name"], "PARTNER_PASSWORD": LOGIN["password"], "DATA": data}
        with open("server.log", "a") as log:
            self.process = subprocess.Popen(
                [os.environ["PROGRAM"]], env=os.environ | settings, stdout=subprocess.PIPE, stderr=log
            )
        assert self.process.stdout.readline(), "the server didn't start"
        self.connection = http.client.HTTPConnection("127.0.0.1", int(os.environ["PORT"]))
        self.headers = {"Content-Type": "application/json"}

    def __enter__(self):
        return self

    def __exit__(self, *_):
        self.process.kill()
        self.process.wait()

    def log_in(self):
        self.headers["Authorization"] = "Bearer " + self.call("POST", "/login", LOGIN)["token"]

    def call(self, method, path, body=None, status=200):
        self.connection.request(method, path, body and json.dumps(body), self.headers)
        reply = self.connection.getresponse()
        text = reply.read()
        assert reply.status == status, (method, path, reply.status, text[:500])
        return json.loads(text)


def report(code, frequency):
    extensions = {"max_days": 30, "max_count": 10, "after_deadline": True}
    terms = {"deadline": {"days": 20}, "extensions": extensions}
    return {
        "code": code,
        "name": code,
        "frequency": frequency,
        "basis": "financial_year",
        "consolidated": True,
        "terms": terms,
    }


def company(code, incorporated="2016-01-01"):
    return {"code": code, "name": code, "incorporated": incorporated, "first_year_end": "12-31"}


def file_through(server, code, last_day, report_code="vat"):
    for period in server.call("GET", f"/companies/{code}/periods/{report_code}?through={last_day}")["periods"]:
        filing = {key: period[key] for key in ["start", "end", "members"]}
        filing |= {"company": code, "report": report_code, "filed_on": period["end"]}
        server.call("POST", "/filings", filing, 201)


def days_after(date, days):
    return str(datetime.date.fromisoformat(date) + datetime.timedelta(days))
