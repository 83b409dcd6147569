"""Reaches a script's database directly, by psql."""
import os
import subprocess


def open_session():
    """Returns a psql that runs what's written to it, and ends at the first error."""
    command = ["psql", "-qXtA", "-v", "ON_ERROR_STOP=1", os.environ["DATABASE_URL"]]
    pipe = subprocess.PIPE
    return subprocess.Popen(command, stdin=pipe, stdout=pipe, stderr=pipe, text=True)


def run_sql(script, refused_by=None):
    """Returns what the script prints. It has to succeed, unless `refused_by` names a rule."""
    session = open_session()
    output, errors = session.communicate(script)
    if refused_by:
        assert session.returncode != 0 and refused_by in errors, errors
    else:
        assert session.returncode == 0, errors
    return output.strip()


def begin(script):
    """Starts a script that leaves a transaction open, and returns its session without waiting."""
    session = open_session()
    session.stdin.write(script + "\n")
    session.stdin.flush()
    return session


def commit(session):
    """Ends a session from `begin`, and returns its errors."""
    return session.communicate("commit;", timeout=60)[1]
