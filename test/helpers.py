"""What the scripts in this folder share. They try the built program, $PROGRAM, on what a simulated
machine can't show: real pipes, links and redirections, and inputs of many blocks."""
import os
import pathlib
import shutil
import subprocess

PROGRAM = os.environ["PROGRAM"]
BAD_INPUT, REFUSED, FILE_FAILED = 1, 2, 3

# Two inputs that have one short read each, and don't share it.
READS = b"@a\nACGT\n+\nIIII\n"
OTHER_READS = b"@b\nACGT\n+\nIIII\n"


def case(function):
    """Runs the function at once, in a new folder with a copy of each file that the script has made."""
    start = pathlib.Path.cwd()
    folder = start / function.__name__
    folder.mkdir()
    for path in start.iterdir():
        if path.is_file():
            shutil.copy(path, folder)
    os.chdir(folder)
    function()
    os.chdir(start)
    shutil.rmtree(folder)


def run(*args, **options):
    """Runs the program with these arguments. The options are those of `run_checked`."""
    return run_checked([PROGRAM, *args], **options)


def shell(command, **options):
    """Runs a line of bash, in which the program is called smoother."""
    script = 'smoother() { "$PROGRAM" "$@"; }; ' + command
    return run_checked(["bash", "-o", "pipefail", "-c", script], **options)


def run_checked(command, exit_code=0, piped=None, cores=None, env={}, **options):
    """Fails unless the command ends with `exit_code`. A variable that's None in `env` is unset."""
    variables = os.environ | ({"STET_CORES": cores} if cores else {}) | env
    variables = {name: str(value) for name, value in variables.items() if value is not None}
    result = subprocess.run(command, input=piped, env=variables, capture_output=True, **options)
    assert result.returncode == exit_code, (command, result.returncode, result.stderr)
    return result


def write(path, contents):
    with open(path, "wb") as file:
        file.write(contents)


def read(path):
    with open(path, "rb") as file:
        return file.read()


# In each of these, the first {} is a command and the second is its output. Each gives the command
# the file "in" through a pipe, and has the name that messages know that pipe by.
PIPE_ROUTES = {
    "cat in | {} - {}": "standard input",
    "cat in | {} /dev/stdin {}": "/dev/stdin",
    "{} <(cat in) {}": "/dev/fd/63",
    "{} - {} < <(cat in)": "standard input",
    "{} reads -w <(cat in) {}": "/dev/fd/63",
    "cat in | {} reads -w /dev/null -w /dev/stdin {}": "/dev/stdin",
    "{} - -w <(cat in) {} < reads": "/dev/fd/63",
}
