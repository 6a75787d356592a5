#!/usr/bin/env python3
"""Runs the built program, $PROGRAM, on folders that have Linux access lists.

The lists are set as extended attributes, so that the test doesn't need setfacl.
"""
import errno, itertools, os, pathlib, struct, subprocess, sys

ACCESS, DEFAULT = "system.posix_acl_access", "system.posix_acl_default"
OWNER, USER, OWN_GROUP, GROUP, MASK, OTHERS = 1, 2, 4, 8, 16, 32

INPUTS = {
    "shapes": '{"type": "FeatureCollection", "features": []}',
    "depots": "depot,trade,capacity\n",
    "customers": "customer,trade,postal_code,latitude,longitude,contract\n",
    "neighbors": "postal_code,neighbor\n",
}


def access_list(mode, kind, rights):
    """Encodes `mode`, with an entry that gives `rights` to the user or group 1234."""
    nobody = 0xFFFFFFFF
    entries = [(OWNER, mode >> 6, nobody), (OWN_GROUP, mode >> 3 & 7, nobody),
               (MASK, 5, nobody), (OTHERS, mode & 7, nobody), (kind, rights, 1234)]
    return struct.pack("<I", 2) + b"".join(struct.pack("<HHI", *entry) for entry in sorted(entries))


def run(folder):
    options = [word for name in INPUTS for word in (f"--{name}", name)]
    return subprocess.run([os.environ["PROGRAM"], *options, "--out", folder],
                          capture_output=True, text=True)


def permissions(folder):
    lists = {name: os.getxattr(folder, name) for name in os.listxattr(folder) if name in (ACCESS, DEFAULT)}
    return oct(os.stat(folder).st_mode), lists


def contents(folder):
    return {file.name: (file.stat().st_ino, file.read_bytes()) for file in pathlib.Path(folder).iterdir()}


def skip(reason):
    pathlib.Path(os.environ["SKIP_FILE"]).write_text(reason)
    sys.exit(0)


if not hasattr(os, "setxattr"):
    skip("this system isn't Linux")
os.mkdir("probe")
try:
    os.setxattr("probe", ACCESS, access_list(0o700, USER, 5))
except OSError as error:
    if error.errno not in (errno.ENOTSUP, errno.EINVAL):
        raise
    skip("this disk can't keep an access list that names another user")

os.umask(0o022)
for name, text in INPUTS.items():
    pathlib.Path(name).write_text(text)

# A folder that's private but for one colleague stays so.
assert run("private").returncode == 0
os.setxattr("private", ACCESS, access_list(0o700, USER, 5))
before = permissions("private")
run("private")
assert permissions("private") == before, permissions("private")

# The way that the refusal advises works, run after run.
for _ in range(2):
    assert run("private/reports").returncode == 0
    assert permissions("private") == before

# As README.md warns, a folder gains the list that its parent passes on, and is then refused.
os.makedirs("shared/reports", 0o750)
os.setxattr("shared", DEFAULT, access_list(0o750, USER, 5))
assert run("shared/reports").returncode == 0 and ACCESS in permissions("shared/reports")[1]
assert run("shared/reports").returncode == 2

# Whatever lists a folder has, a run leaves its permissions alone, and one that's refused changes nothing.
lists = [None, access_list(0o700, USER, 5), access_list(0o755, USER, 0), access_list(0o750, GROUP, 0)]
cases = itertools.product(lists, lists, [False, True], ["", "/"])
for number, (access, default, has_reports, ending) in enumerate(cases):
    folder = f"out{number}"
    os.mkdir(folder, 0o710)
    if has_reports:
        assert run(folder).returncode == 0
    for name, value in [(ACCESS, access), (DEFAULT, default), ("user.note", b"not a list")]:
        if value:
            os.setxattr(folder, name, value)
    before, reports = permissions(folder), contents(folder)
    ran = run(folder + ending)
    assert permissions(folder) == before, (before, permissions(folder))
    if access or default:
        assert ran.returncode == 2 and "access list" in ran.stderr and not ran.stdout, ran
        assert contents(folder) == reports
    else:
        assert ran.returncode == 0 and "plumbing.csv" in contents(folder), ran
