# Starts the built server and calls it, for the scripts in test/ and slow/. The server listens on
# the environment's PORT, and is called at its URL.
import contextlib, json, os, re, subprocess, time, urllib.error, urllib.request, uuid

PASSWORD = "a-password"


class Person:
    """Someone with a browser of their own."""

    def __init__(self, name):
        self.name, self.email = name, f"{name}@example.com"
        self.browser = urllib.request.build_opener(urllib.request.HTTPCookieProcessor())

    def call(self, path, **arguments):
        headers = {"content-type": "application/json", "idempotency-key": str(uuid.uuid4())}
        url = f"{os.environ['URL']}/_calls/{path}"
        request = urllib.request.Request(url, json.dumps(arguments).encode(), headers)
        with self.browser.open(request, timeout=60) as reply:
            return json.load(reply)

    def sign_in(self):
        self.call("account/sign_in", email=self.email, password=PASSWORD)


@contextlib.contextmanager
def serving(program, log, **settings):
    with log.open("w") as output:
        server = subprocess.Popen([program], env=os.environ | {"SMTP": "log"} | settings, stdout=output, stderr=output)
        try:
            yield
        except BaseException:
            print(log.read_text()[-2000:])
            raise
        finally:
            server.terminate()
            server.wait()


def sign_in_when_ready(admin):
    for _ in range(300):
        try:
            return admin.sign_in()
        except urllib.error.URLError:
            time.sleep(0.1)
    raise SystemExit("the server didn't start")


def invite(admin, log, name, role):
    """With SMTP=log, the server prints each mail in its log."""
    start = log.stat().st_size
    person = Person(name)
    admin.call("people/invite", name=name, email=person.email, role=role)
    for _ in range(600):
        if link := re.search(rb"/reset#([\w.-]+)[^\w.-]", log.read_bytes()[start:]):
            person.call("reset/set_password", code=link[1].decode(), password=PASSWORD)
            person.sign_in()
            return person
        time.sleep(0.05)
    raise SystemExit(f"no invitation was mailed to {name}")
