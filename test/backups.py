#!/usr/bin/env python3
"""Runs the backup and the restore that README.md shows, on real files."""
import os
import re
import shutil
import subprocess
import tempfile
from pathlib import Path

README = (Path(__file__).resolve().parent.parent / "README.md").read_text()
TOP = Path.cwd()
BOOKS = Path("books")


def shown(comment):
    """The README's command whose first line ends with this comment."""
    return re.search(rf"^.*# {comment}\n(?:(?!```|.*# restore one\n).*\n)*", README, re.M)[0]


def shell(command):
    return subprocess.run(["sh", "-c", command], capture_output=True, text=True, timeout=60)


def output_of(command):
    done = shell(command)
    assert done.returncode == 0, f"{command}: {done.stderr}"
    return done.stdout


def back_up():
    return shell(shown("take today's"))


def latest_backup():
    return max(Path().glob("backup-*"))


def restore(backup):
    return shell(shown("restore one").replace("backup-2027-01-09", str(backup)))


def expect_success(done):
    assert done.returncode == 0 and done.stderr == "", done.stderr


def new_kitchen(is_linked):
    """Moves to a new folder, and begins a journal there. Returns its history."""
    os.chdir(tempfile.mkdtemp(dir=TOP))
    if is_linked:
        os.mkdir("disk")
        BOOKS.symlink_to("disk")
    output_of("kettle init && kettle add-kettle K1 && kettle start A K1")
    return output_of("kettle history")


def test_a_linked_folder_comes_back():
    history = new_kitchen(is_linked=True)
    expect_success(back_up())
    os.truncate("books/journal", 100)
    expect_success(restore(latest_backup()))
    assert output_of("kettle history") == history


def test_a_deleted_folder_comes_back():
    history = new_kitchen(is_linked=False)
    expect_success(back_up())
    shutil.rmtree(BOOKS)
    expect_success(restore(latest_backup()))
    assert output_of("kettle history") == history


os.mkdir("on_path")
os.symlink(os.path.abspath(os.environ["PROGRAM"]), "on_path/kettle")
os.environ["PATH"] = f"{TOP}/on_path:{os.environ['PATH']}"
os.environ["KETTLE_JOURNAL"] = "books"
for name, test in list(globals().items()):
    if name.startswith("test_"):
        print(name)
        test()
