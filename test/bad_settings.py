#!/usr/bin/env python3
# Starts the built server with settings that it has to refuse. A migration can't be undone, so it has
# to refuse them before it runs any.
import re
import subprocess

from harness import PROGRAM, environment, skip_without, sql


def refusal_of(**settings):
    """Returns what the server logs as it exits."""
    ended = subprocess.run([PROGRAM], env=environment(**settings), capture_output=True, text=True, timeout=20)
    assert ended.returncode == 2, ended
    assert sql("select count(*) from pg_stat_user_tables") == "0", settings
    return ended.stderr


def test_a_bad_setting_is_named():
    for name, value in [("ADMIN_TOKEN", "x" * 15), ("ADMIN_TOKEN", None), ("CASE_DESK", None), ("MAIL_FROM", "nobody")]:
        assert name in refusal_of(**{name: value}), (name, value)


def test_a_pool_that_is_too_small_is_refused():
    for size in ["1", "2", "3"]:
        assert re.search(r"SQL_POOL.*\b4\b", refusal_of(SQL_POOL=size)), size


skip_without("psql")
test_a_bad_setting_is_named()
test_a_pool_that_is_too_small_is_refused()
