#!/usr/bin/env python3
# Follows README.md's "Putting it online" in a clean clone of the last commit: it makes the build,
# the Dockerfile and the backup program, backs up a running server, and starts another on the copy.
# It takes some minutes, and needs x86-64 Linux and a Stet that can run `stet deploy`.
import os, pathlib, socket, subprocess, sys, tempfile

PROJECT = pathlib.Path(__file__).resolve().parent.parent
sys.path.insert(0, str(PROJECT / "test"))
from helpers.server import PASSWORD, Person, invite, serving, sign_in_when_ready


def release_two_of_five(admin, log):
    sign_in_when_ready(admin)
    ann, sue = invite(admin, log, "ann", "sewer"), invite(admin, log, "sue", "supervisor")
    sue.call("lots/add", code="R-1", shade="Rose", color="#c9748a")
    cutting = {"lot": "R-1", "size": "34B", "cups": 10, "bands": 5, "straps": 10}
    for ticket in sue.call("bundles/enter", cutting=cutting):
        ann.call("sewing/start", number=ticket["number"])
        ann.call("sewing/finish", number=ticket["number"], good=ticket["cut"])
    sue.call("releases/release", lot="R-1", size="34B", sets=2)


def check_copy():
    sue = Person("sue")
    sign_in_when_ready(sue)
    releases = sue.call("releases/history", query={})["rows"]
    assert [(it["number"], it["sets"]) for it in releases] == [(1, 2)]
    assert sue.call("releases/demand", lot="R-1", size="34B")["ready"] == 3


def follow_readme():
    subprocess.run(["git", "clone", "--quiet", PROJECT, "."], check=True)
    for step in ["stet release --verify --target x86_64-linux-gnu", "stet deploy docker"]:
        assert f"`{step}`" in pathlib.Path("README.md").read_text()
        subprocess.run(step.split(), check=True)
    assert pathlib.Path("Dockerfile").exists()

    admin, log = Person("admin"), pathlib.Path("server.log")
    with serving("out/main", log, DATA="data", ADMIN_EMAIL=admin.email, ADMIN_PASSWORD=PASSWORD):
        release_two_of_five(admin, log)
        subprocess.run(["out/backup", "--from", "data", "--to", "copy"], check=True)
    with serving("out/main", log, DATA="copy", DATA_THERE="1"):
        check_copy()


if __name__ == "__main__":
    with socket.create_server(("127.0.0.1", 0)) as probe:
        os.environ["PORT"] = str(probe.getsockname()[1])
    os.environ["URL"] = f"http://127.0.0.1:{os.environ['PORT']}"
    with tempfile.TemporaryDirectory() as folder:
        os.chdir(folder)
        follow_readme()
    print("online: passed")
