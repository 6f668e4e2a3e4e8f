#!/usr/bin/env python3
"""Sends the largest commits that the limits allow through the built server, and kills it midway."""
import json, os, subprocess, sys, time, urllib.error, urllib.request


def start():
    server = subprocess.Popen([os.environ["PROGRAM"]], stdout=subprocess.PIPE, stderr=open("log", "a"))
    assert server.stdout.readline(), "the server didn't start"
    return server


def call(token, method, path, body=None, status=200):
    headers = {"content-type": "application/json"}
    if token:
        headers["authorization"] = f"Bearer {token}"
    data = None if body is None else json.dumps(body, separators=(",", ":")).encode()
    began = time.monotonic()
    try:
        reply = urllib.request.urlopen(urllib.request.Request(os.environ["URL"] + path, data, headers, method=method))
    except urllib.error.HTTPError as refusal:
        reply = refusal
    text = reply.read()
    took = time.monotonic() - began
    if took > 0.25:
        print(f"{took:5.2f} s  {method} {path[43:]}  sent {len(data or '')}, got {len(text)}", flush=True)
    assert reply.status == status, (method, path, reply.status, text[:300])
    return json.loads(text)


class Project:
    def __init__(self, token, components):
        self.token = token
        self.url = "/projects/" + call(token, "POST", "/projects", {"name": "large"}, 201)["id"]
        self.key = call(token, "POST", f"{self.url}/keys", {"label": "ci"}, 201)["key"]
        call(token, "PUT", f"{self.url}/components", {"components": components})

    def commit(self, name, parent=None, changes=(), ref=None, status=201, merged=None):
        body = {"parent": parent, "ref": ref, "changes": list(changes), "merged": merged}
        return call(self.key, "PUT", f"{self.url}/commits/{name}", body, status)

    def report(self, commit, job, files, status=201):
        call(self.key, "PUT", f"{self.url}/commits/{commit}/jobs/{job}", {"files": files}, status)

    def read(self, path, status=200):
        return call(self.token, "GET", f"{self.url}/commits/{path}", status=status)

    def pull(self, name, head, status=201):
        return call(self.key, "PUT", f"{self.url}/pulls/{name}", {"head": head, "into": "main"}, status)

    def read_pull(self, path):
        return call(self.token, "GET", f"{self.url}/pulls/{path}")


def file(path, covered=(), uncovered=(), branches=()):
    return {"path": path, "covered": list(covered), "uncovered": list(uncovered), "branches": list(branches)}


def many_files(token):
    """100,000 files of 50 lines in 500 components. Every file changes, and loses every line."""
    project = Project(token, [{"name": f"c{i}", "folder": f"c{i}", "jobs": [f"j{i // 50}", "e2e"]} for i in range(500)])
    call(token, "PUT", f"{project.url}/targets", {"folders": [{"path": f"c{i}", "lines": 2} for i in range(500)]})
    paths = [f"c{i // 200}/{i}.c" for i in range(100_000)]
    project.commit("a", ref="main")
    project.commit("b", "a", ({"path": path, "inserted": [{"start": 1, "count": 1}]} for path in paths))
    for job in range(10):
        own = paths[job * 10_000:][:10_000]
        project.report("a", f"j{job}", [file(path, range(1, 51)) for path in own])
        project.report("b", f"j{job}", [file(path, [1], range(2, 51)) for path in own])
    project.report("a", "e2e", [file("c0/one-too-many.c")], 413)
    project.read("a/file?path=c0/one-too-many.c", 404)
    project.report("a", "e2e", [file(path) for path in paths[:10_001]], 400)
    for commit in "ab":
        project.report(commit, "e2e", [file(path, [1]) for path in paths[::10]])

    assert project.read("b/folder")["coverage"]["lines"] == {"covered": 100_000, "total": 5_000_000, "percent": 2}
    assert project.read("b/changes")["lost_lines"] == 4_900_000
    assert project.read("b/verdict")["status"] == "passed"

    # Only the second parent's diff leaves the components alone, and each diff is as long as it may be.
    notes = [{"path": f"notes/{i}"} for i in range(100_001)]
    changes = [{"path": path} for path in paths]
    project.commit("merge", "a", changes, status=400, merged={"parent": "b", "changes": notes})
    assert project.commit("merge", "a", changes, merged={"parent": "b", "changes": notes[1:]})["expected_jobs"] == []
    project.pull(1, "b")
    assert project.read_pull("1/changes")["lost_lines"] == 4_900_000
    assert project.read_pull("1/verdict")["status"] == "passed"
    return project


def many_unmeasured(token):
    """An 8 MiB commit of 100,000 files that no job reports, each of which is tried against 500 entries."""
    project = Project(token, [{"name": f"c{i}", "folder": f"c{i}", "jobs": ["unit"]} for i in range(500)])
    ending = "x" * 30 + ".c"
    code = [{"path": f"c{i}", "ending": ending} for i in range(500)]
    call(token, "PUT", f"{project.url}/targets", {"must_measure": code})
    paths = [f"c{i // 200}/{i:017}{ending}" for i in range(100_000)]
    changes = [{"path": path, "status": "added"} for path in paths]
    project.commit("a", None, changes, "pr/1")
    project.report("a", "unit", [])
    assert project.commit("a", None, changes, "main", 200)["refs"] == ["pr/1", "main"]
    assert project.read("a/verdict")["checks"]["unmeasured_files"] == {"actual": sorted(paths), "passed": False}


def many_documents(token, count):
    """A merge of twice `count` files, up to 100,000, each watched by 400 components that list its ending last of 20.

    That's about as many endings as fit in the 64 KiB of a list of components."""
    project = Project(token, [
        {"name": f"{i}", "folder": f"{i}", "jobs": [f"{i // 399}"], "watches": [""], "unaffected_by": list("efghijklmnopqrstuvwd")}
        for i in range(400)
    ])
    project.commit("a")
    project.report("a", "0", [file("0/a.c", [1])])
    project.report("a", "1", [file("399/guide.md", [1])])
    changes = [{"path": f"{i * 400 // count}/{i}.md"} for i in range(count)]
    assert project.commit("b", "a", changes)["expected_jobs"] == []
    assert project.commit("merge", "a", changes, merged={"parent": "b", "changes": changes})["expected_jobs"] == []
    assert len(project.read("merge/changes")["unmeasured_files"]) == count
    assert project.commit("guide", "merge", changes[1:] + [{"path": "399/guide.md"}])["expected_jobs"] == ["1"]


def many_renames(token, count):
    """A merge of twice `count` renamed documents in 500 components. About 66,000 fit in 8 MiB."""
    project = Project(token, [{"name": f"{i}", "folder": f"{i}", "jobs": [f"{i // 499}"], "unaffected_by": ["d"]} for i in range(500)])
    project.commit("a")
    project.report("a", "0", [file("0/a.c", [1])])
    project.report("a", "1", [])
    project.commit("b", "a")
    changes = [{"path": f"{i % 500}/{i}d", "status": "renamed", "from": f"{i % 500}/{i}od"} for i in range(count)]
    assert project.commit("within", "a", changes, merged={"parent": "b", "changes": changes})["expected_jobs"] == []
    moved_in = changes + [{"path": "499/d", "status": "renamed", "from": "d"}]
    assert project.commit("into", "a", changes, merged={"parent": "b", "changes": moved_in})["expected_jobs"] == ["1"]


def many_runs(token):
    """A merge whose parents have each of 500 components from different commits, 1,000 in all."""
    project = Project(token, [{"name": f"{i}", "folder": f"{i}", "jobs": ["unit"]} for i in range(500)])
    project.commit("root")
    project.report("root", "unit", [])
    for i in range(500):
        for side in "ab" if i % 2 else "ba":
            project.commit(f"{side}{i}", f"{side}{i - 1}" if i else "root", [{"path": f"{i}/a.c"}])
            project.report(f"{side}{i}", "unit", [])
    merge = project.commit("merge", "a499", merged={"parent": "b499", "changes": []})
    assert [part["carried_from"] for part in merge["components"]] == [f"{'ab'[i % 2]}{i}" for i in range(500)]


def long_files(token):
    """Ten files of 500,000 lines, each of which a commit moves by 30,000 insertions."""
    paths = [f"{i}.c" for i in range(10)]
    project = Project(token, [{"name": "all", "folder": "", "jobs": [f"j{i}" for i in range(5)] + ["e2e"]}])
    every_other = [{"start": line, "count": 1} for line in range(1, 60_000, 2)]
    project.commit("a")
    for ref, status in ("pr/1", 201), ("main", 200):
        project.commit("b", "a", [{"path": path, "inserted": every_other} for path in paths], ref, status)
    lines = range(1, 500_001)
    moved = [line + min(line, 30_000) for line in lines]
    for i in range(5):
        project.report("a", f"j{i}", [file(path, lines) for path in paths[2 * i:][:2]])
        project.report("b", f"j{i}", [file(path, (), moved) for path in paths[2 * i:][:2]])
        if i == 0:
            project.report("a", "e2e", [file("0.c", [500_001])], 413)
    project.report("a", "e2e", [file("extra.c", [1])], 413)
    for commit in "ab":
        project.report(commit, "e2e", [file(path, [2]) for path in paths])

    assert len(project.read("a/file?path=0.c")["covered"]) == 500_000
    assert project.read("b/changes")["lost_lines"] == 4_999_990
    assert project.read("b/verdict")["status"] == "passed"


def many_branches(token):
    """Ten files of 500,000 branches, to all of which every job adds."""
    jobs = [f"j{i}" for i in range(25)]
    paths = [f"{i}.c" for i in range(10)]
    project = Project(token, [{"name": "all", "folder": "", "jobs": jobs}])
    project.commit("a", None, [{"path": path, "status": "added"} for path in paths])
    for i, job in enumerate(jobs):
        branches = [{"line": line, "index": i, "taken": True} for line in range(1, 20_001)]
        project.report("a", job, [file(path, branches=branches) for path in paths])

    assert len(project.read("a/file?path=0.c")["branches"]) == 500_000
    assert project.read("a/changes")["changed"]["branches"]["total"] == 5_000_000


def long_history(token):
    """A comparison across 1,000 commits that each move every line of a file."""
    project = Project(token, [{"name": "all", "folder": "", "jobs": ["unit"]}])
    project.commit("0")
    project.report("0", "unit", [file("a.c", range(1, 10_001))])
    for i in range(1, 1_002):
        project.commit(i, str(i - 1), [{"path": "a.c", "inserted": [{"start": 1, "count": 1}]}])
    project.report("1000", "unit", [file("a.c", range(1_001, 11_001), range(1, 1_001))])

    changes = project.read("1000/changes?base=0")
    assert changes["lost_lines"] == 0 and changes["changed"]["lines"]["total"] == 1_000
    project.report("1001", "unit", [])
    assert project.read("1001/changes?base=0", 409)["error"] == "not_an_ancestor"
    assert len(call(token, "GET", f"{project.url}/commits?limit=200")["commits"]) == 200


def long_branches(token, components):
    """Pull requests 1,000 steps long, whose target has moved on by 2,000 commits."""
    project = Project(token, [{"name": f"c{i}", "folder": f"c{i}", "jobs": ["unit"]} for i in range(components)])
    call(token, "PUT", f"{project.url}/targets", {"changed_lines": 100, "max_lost_lines": 0})
    project.commit("m1", ref="main")
    project.report("m1", "unit", [file("c0/a.c", [1, 2, 3])])
    project.commit("p1", "m1", ref="pr/7")
    project.commit("p2", "p1", ref="pr/7")
    for i in range(2, 2_003):
        project.commit(f"m{i}", f"m{i - 1}", ref="main")
    assert project.pull(7, "p2")["base"] == "m1"

    for i in range(1, 1_002):
        project.commit(f"n{i}", f"n{i - 1}" if i > 1 else "m1")
    assert project.pull(10, "n1000")["base"] == "m1"
    assert project.read_pull("10/verdict")["status"] == "passed"
    assert project.pull(10, "n1001", 409)["error"] == "no_fork_point"
    project.commit("merge", "n1001", merged={"parent": "m2", "changes": []})
    assert project.pull(10, "merge", 200)["base"] == "m2"
    assert project.read_pull("10/verdict")["status"] == "passed"

    # Each of these merges the two before it, so there are far too many ways to try them all.
    ladder = ["m1", "p1"]
    for i in range(2, 2_002):
        project.commit(f"l{i}", ladder[-1], merged={"parent": ladder[-2], "changes": []})
        ladder.append(f"l{i}")
    assert project.pull(11, "l2000")["base"] == "m1"
    assert project.read_pull("11/verdict")["status"] == "passed"
    assert project.pull(11, "l2001", 409)["error"] == "no_fork_point"


server = start()
try:
    token = call(None, "POST", "/join", {"name": "ann", "password": "a long password"})["token"]
    project = many_files(token)
    server.kill()
    server.wait()
    server = start()
    assert project.read("a/folder")["coverage"]["lines"]["covered"] == 5_000_000
    long_history(token)
    long_branches(token, components=2)
    many_unmeasured(token)
    many_documents(token, 10_000)
    many_renames(token, 6_600)
    many_runs(token)
    if "--longest-files" in sys.argv:
        many_documents(token, 100_000)
        many_renames(token, 66_000)
        long_files(token)
        many_branches(token)
        long_branches(token, components=500)
finally:
    server.kill()
    server.wait()
