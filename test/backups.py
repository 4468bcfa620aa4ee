#!/usr/bin/env python3
"""Runs the backup and the restore that README.md shows, on real files.

There's only one user. To play one of several, root gives the files to another id and drops its
privileges, so that it's left with what the files' group may do. Anyone else only checks the modes.
"""
import itertools
import os
import re
import shutil
import subprocess
import tempfile
from pathlib import Path

README = (Path(__file__).resolve().parent.parent / "README.md").read_text()
TOP = Path.cwd()
BOOKS = Path("books")
IS_ROOT = os.getuid() == 0
UNPRIVILEGED = ["setpriv", "--bounding-set=-all", "--inh-caps=-all"] if IS_ROOT else []
COLLEAGUE = 1001

# What can become of a journal. Any part of it may be damaged or gone.
LOSSES = [
    "truncate -s 100 books/journal",
    "sed -i s/K1/K9/ books/journal",
    "echo 9 > books/seal",
    "rm books/journal",
    "rm books/seal",
    "rm books/journal books/seal",
    "rm -r books",
    'rm -r "$(realpath books)"',
]


def shown(comment):
    """The README's block whose first line ends with this comment."""
    return re.search(rf"^```sh\n(.*# {comment}\n(?:.*\n)*?)```$", README, re.M)[1]


def shell(command, umask=0o022, is_privileged=True):
    arguments = ([] if is_privileged else UNPRIVILEGED) + ["sh", "-c", command]
    return subprocess.run(arguments, umask=umask, capture_output=True, text=True, timeout=60)


def output_of(command):
    done = shell(command)
    assert done.returncode == 0, f"{command}: {done.stderr}"
    return done.stdout


def back_up(**how):
    return shell(shown("take today's"), **how)


def latest_backup():
    return max(Path().glob("backup-*"))


def restore(backup, **how):
    return shell(shown("restore one").replace("backup-2027-01-09", str(backup)), **how)


def expect_success(done):
    assert done.returncode == 0 and done.stderr == "", done.stderr


def expect_failure(done):
    assert done.returncode != 0 and done.stderr != "", "it should have failed, and said so"


def cases(*choices):
    for case in itertools.product(*choices):
        print(" ", case)
        yield case


def new_kitchen(is_linked):
    """Moves to a new folder, and begins a journal there. Returns its history."""
    os.chdir(tempfile.mkdtemp(dir=TOP))
    if is_linked:
        os.mkdir("disk")
        BOOKS.symlink_to("disk")
    output_of("kettle init && kettle add-kettle K1 && kettle start A K1")
    return output_of("kettle history")


def share():
    output_of(f"chgrp -R {os.getgid()} books/ && chmod 2770 books/ && chmod 660 books/*")


def give_to_colleague(folder):
    if IS_ROOT:
        output_of(f"chown -R {COLLEAGUE} {folder}/")


def give_new_files_another_group():
    """As if the supervisor's own group weren't the kitchen's."""
    if IS_ROOT:
        output_of("chgrp 1002 . && chmod g+s .")


def expect_cooks_can_write():
    modes = output_of("stat -c '%g %a' books/ books/journal books/seal").splitlines()
    assert modes == [f"{os.getgid()} {mode}" for mode in [2770, 660, 660]], modes
    give_to_colleague(BOOKS)
    expect_success(shell("kettle scan A SOY && kettle confirm 2", is_privileged=False))


def test_a_linked_folder_comes_back():
    history = new_kitchen(is_linked=True)
    expect_success(back_up())
    os.truncate("books/journal", 100)
    expect_success(restore(latest_backup()))
    assert output_of("kettle history") == history


def test_a_deleted_folder_comes_back():
    history = new_kitchen(is_linked=False)
    expect_success(back_up())
    shutil.rmtree(BOOKS)
    expect_success(restore(latest_backup()))
    assert output_of("kettle history") == history


def test_whatever_is_lost_the_journal_comes_back_as_it_was_backed_up():
    for is_linked, loss in cases([False, True], ["true", *LOSSES]):
        history = new_kitchen(is_linked)
        expect_success(back_up())
        output_of(f"kettle add-kettle K2 && {loss}")
        was_linked = BOOKS.is_symlink()
        expect_success(restore(latest_backup()))
        assert output_of("kettle history") == history
        assert BOOKS.is_symlink() == was_linked
        output_of("kettle add-kettle K3")
        assert output_of(f"kettle --journal {latest_backup()} history") == history


def test_a_backup_is_a_journal_and_is_up_to_date_each_time():
    for is_linked in [False, True]:
        new_kitchen(is_linked)
        for kettle in ["K2", "K3"]:
            output_of(f"kettle add-kettle {kettle}")
            expect_success(back_up())
            copied = output_of(f"kettle --journal {latest_backup()} history")
            assert copied == output_of("kettle history")


def test_a_backup_that_comes_too_late_fails_and_spoils_nothing():
    for is_linked, loss in cases([False, True], LOSSES):
        history = new_kitchen(is_linked)
        expect_success(back_up())
        output_of(loss)
        names = sorted(os.listdir())
        expect_failure(back_up())
        assert sorted(os.listdir()) == names
        expect_success(restore(latest_backup()))
        assert output_of("kettle history") == history


def test_a_restore_from_a_bad_backup_fails_and_spoils_nothing():
    only_a_link = 'rm -r books && ln -s "$KETTLE_JOURNAL" books'
    for is_linked, loss in cases([False, True], [*LOSSES, only_a_link]):
        new_kitchen(is_linked)
        expect_success(back_up())
        backup = latest_backup()
        output_of(f"kettle add-kettle K2 && {loss.replace('books', str(backup))}")
        history = output_of("kettle history")
        expect_failure(restore(backup))
        assert output_of("kettle history") == history


def test_both_wait_for_a_command_that_is_writing():
    new_kitchen(is_linked=True)
    expect_success(back_up())
    for run in [back_up, lambda: restore(latest_backup())]:
        writer = ["flock", "books/", "sh", "-c", "echo locked; sleep 1; touch written"]
        with subprocess.Popen(writer, stdout=subprocess.PIPE) as process:
            process.stdout.readline()
            expect_success(run())
            os.remove("written")


def test_cooks_can_write_once_a_lost_file_is_restored():
    for name in ["seal", "journal"]:
        new_kitchen(is_linked=False)
        share()
        expect_success(back_up())
        os.remove(BOOKS / name)
        expect_success(restore(latest_backup(), umask=0o022))
        expect_cooks_can_write()


def test_whoever_restores_whatever_was_lost_cooks_can_write():
    begun_again = "rm -r books && kettle init"
    locked_out_already = "chmod g-w books/seal"
    for loss, umask, is_privileged, has_own_group in cases(
        [*LOSSES, begun_again, locked_out_already], [0o022, 0o077], [False, True], [False, True]
    ):
        history = new_kitchen(is_linked=True)
        share()
        give_to_colleague(BOOKS)
        if has_own_group:
            give_new_files_another_group()
        for _ in range(2):
            expect_success(back_up(umask=umask, is_privileged=is_privileged))
            give_to_colleague(latest_backup())
        output_of(loss)
        expect_success(restore(latest_backup(), umask=umask, is_privileged=is_privileged))
        assert output_of("kettle history") == history
        expect_cooks_can_write()


def test_a_folder_that_was_shared_after_its_backup_stays_shared():
    new_kitchen(is_linked=False)
    expect_success(back_up())
    share()
    os.remove("books/seal")
    expect_success(restore(latest_backup()))
    expect_cooks_can_write()


def test_a_plain_copy_is_only_restored_into_a_folder_that_says_who_may_write():
    new_kitchen(is_linked=False)
    share()
    output_of("cp -rT books copy && rm -r books")
    expect_failure(restore("copy"))
    output_of("mkdir -m 2770 books")
    expect_success(restore("copy"))
    expect_cooks_can_write()


def test_a_private_folder_comes_back_as_its_owners_alone():
    access = "stat -c '%u %g %a' books/ books/journal books/seal"
    for loss, umask in cases(LOSSES, [0o000, 0o077]):
        new_kitchen(is_linked=False)
        output_of("chmod 750 books && chmod 640 books/*")
        give_to_colleague(BOOKS)
        before = output_of(access)
        expect_success(back_up(umask=umask))
        output_of(loss)
        expect_success(restore(latest_backup(), umask=umask))
        assert output_of(access) == before


def test_a_restore_that_would_lock_someone_out_fails_each_time():
    if not IS_ROOT:
        return
    for not_ours in [f"chown -R {COLLEAGUE} books", "chgrp -R 1002 books && chmod 2770 books"]:
        new_kitchen(is_linked=False)
        output_of(not_ours)
        expect_success(back_up(is_privileged=False))
        shutil.rmtree(BOOKS)
        for _ in range(2):
            expect_failure(restore(latest_backup(), is_privileged=False))


os.mkdir("on_path")
os.symlink(os.path.abspath(os.environ["PROGRAM"]), "on_path/kettle")
os.environ["PATH"] = f"{TOP}/on_path:{os.environ['PATH']}"
os.environ["KETTLE_JOURNAL"] = "books"
for name, test in list(globals().items()):
    if name.startswith("test_"):
        print(name)
        test()
