"""Helps a script to compare $PROGRAM's advice with what a reload or a patch really does.

A sample is a dict of paths and sources, in which `«a|b»` is a in the running version and b in the
proposed one. A file whose source is ABSENT isn't in that version. Requests call `api.probe`, unless
the sample has its own app.py, which reads the requests a, b, c and d from `sys.stdin`.
"""
import os
import re
import shutil
import subprocess
import sys
import tempfile
from collections import Counter
from concurrent.futures import ThreadPoolExecutor
from contextlib import contextmanager
from pathlib import Path

ABSENT = "absent"
PATCHER = Path(__file__).resolve().parent.parent / "example" / "patcher.py"
MAIN = "import sys\nimport api\nfor line in sys.stdin:\n    print(api.probe())\n"

# A sample may import this as `lib`. It's outside the service's folder.
LIBRARY = """
import pkgutil, sys
def loaded(): return list(sys.modules)
kept = []
def keep(item): kept.append(item)
def keep_named(name): keep(pkgutil.resolve_name(name))
def oldest(): return kept[0]
def fire(): return [each() for each in list(kept)]
put = subscribe = keep
def retry(action): return action()
def first(actions): return actions[0]()
def wrap(function): return function
def wrapping(_): return wrap
class Retrier:
    call = __call__ = staticmethod(retry)
class App:
    def get(self, path, handler): keep(handler); return self
    def find(self, path): return oldest()
class AsyncApp:
    async def get(self, path, handler): keep(handler)
def fill(rows): rows.append(1)
def send(reply): return reply
class Socket:
    send = staticmethod(send)
class Link:
    def __init__(self, inner=None): self.options, self.mode = inner.options if inner else [], None
    def tune(self, option): self.options.append(option); return self
    get = join = tune
    def attach(self, other): self.options.append(other.options)
    def cursor(self): return Link(self)
    def query(self, text): return self.options, self.mode, text
    def fetchall(self): return []
    def __enter__(self): return self
    def __exit__(self, *_): pass
def pair(): return Link(), Link()
def tune(link, option): link.tune(option)
def run(action, link): action(link)
class Handler: pass
class Server:
    def __init__(self, handler): self.handler = handler
    def request(self): return self.handler().respond()
"""

# Makes two requests, puts the proposed files in place, patches and reloads, and prints two more answers.
DRIVER = """
import importlib, io, os, runpy, shutil, sys
live, proposed, *reloads = sys.argv[1:]
sys.path[:0] = live, os.path.dirname(live)
def requests():
    yield from "ab"
    shutil.copytree(proposed, live, dirs_exist_ok=True)
    importlib.invalidate_caches()
    if patches := [name for name in reloads if ":" in name]:
        import patcher
        patcher.patch(*patches)
    for name in reloads:
        if name in sys.modules:
            importlib.reload(sys.modules[name])
    sys.stdout = sys.__stdout__
    yield from "cd"
    sys.stdout.flush()
    os._exit(0)
sys.stdin, sys.stdout = requests(), io.StringIO()
runpy.run_path(f"{live}/app.py", run_name="__main__")
"""


def in_parallel(function, items):
    with ThreadPoolExecutor(4) as pool:
        return list(pool.map(function, items))


@contextmanager
def written(running, proposed):
    """A temporary folder whose old/ and new/ have these dicts of paths and sources."""
    with tempfile.TemporaryDirectory(dir=".") as name:
        root = Path(name).resolve()
        for version, files in ("old", running), ("new", proposed):
            for path, source in files.items():
                (root / version / path).parent.mkdir(parents=True, exist_ok=True)
                (root / version / path).write_bytes(source.encode())
        yield root


def versions_of(sample):
    files = {"app.py": MAIN, **sample}
    for side in r"\1", r"\2":
        sources = {path: re.sub(r"«(.*?)\|(.*?)»", side, text, flags=re.DOTALL) for path, text in files.items()}
        yield {path: source + "\n" for path, source in sources.items() if source != ABSENT}


def ask(root, *options):
    """The advice for root's old/ and new/, whether it's a restart, and the functions and modules that it lists."""
    command = [os.environ["PROGRAM"], root / "old", root / "new", "--main", "app.py", *options]
    advice = subprocess.run(command, capture_output=True, text=True)
    assert advice.returncode in (0, 1) and not advice.stderr, advice.stderr
    names = [line.split()[0] for line in advice.stdout.splitlines() if line.startswith(" ")]
    assert names or not advice.returncode, "a restart has no reason"
    return advice.stdout, advice.returncode == 1, [] if advice.returncode else names


def advice_for(running, proposed, *options):
    with written(running, proposed) as root:
        return ask(root, *options)[0]


class Trial:
    """The advice for a sample that's been written in root. If that's a restart, it has what `--patch` says too."""

    def __init__(self, root, sample):
        self.root = root
        self.edited = [path.removesuffix(".py").replace("/", ".") for path, text in sample.items() if "«" in text]
        (root / "lib.py").write_text(LIBRARY)
        shutil.copy(PATCHER, root)
        self.advice, self.is_restart, self.reloads = ask(root)
        self.is_patched, self.patches_and_reloads = False, []
        if self.is_restart:
            advice, is_restart, self.patches_and_reloads = ask(root, "--patch")
            self.advice, self.is_patched = self.advice + advice, not is_restart

    def answers(self, version, reloads=()):
        """What a service that started from this version answers in the end, or None if it fails."""
        live = tempfile.mkdtemp(dir=self.root)
        shutil.copytree(self.root / version, live, dirs_exist_ok=True)
        command = [sys.executable, "-B", "-S", "-c", DRIVER, live, self.root / "new", *reloads]
        run = subprocess.run(command, capture_output=True, text=True, timeout=60)
        return None if run.returncode else run.stdout

    def is_like_fresh(self, reloads):
        fresh = self.answers("new")
        assert fresh, "the proposed service fails"
        return self.answers("old", reloads) == fresh


def check_reloads(trial):
    """The advised reloads have to work. Any restart will do."""
    if trial.is_restart:
        return "restart"
    assert trial.is_like_fresh(trial.reloads), "the reloads fail, or the service then differs from a fresh start"
    return "reload" if trial.reloads else "nothing"


def check_advice(trial, *alternatives):
    """Likewise, but a restart is only right if none of these lists of reloads works. With no lists, it tries
    the edited modules."""
    if trial.is_restart:
        assert not any(map(trial.is_like_fresh, alternatives or [trial.edited])), "a reload is enough"
    return check_reloads(trial)


def check_patch(trial, *steps):
    """It has to be a restart without `--patch`. With it, that's only right if these patches and reloads don't work."""
    assert trial.is_restart, "a reload would lose the state"
    allowed = [step for step in steps if f"loading {step} calls lib." not in trial.advice]  # That's never repeated.
    assert trial.is_patched or not trial.is_like_fresh(allowed), "a patch is enough"
    return "patch" if trial.is_patched else "restart"


def check_all(samples, check, *arguments):
    """Calls `check` with each sample's Trial and the arguments, and lists what it returns. Where `--patch`
    avoids a restart, following its advice has to work too. Exits if any assertion fails."""
    def attempt(sample):
        with written(*versions_of(sample)) as root:
            trial = Trial(root, sample)
            try:
                if trial.is_patched:
                    assert trial.is_like_fresh(trial.patches_and_reloads), "the patched service isn't like a fresh one"
                return check(trial, *arguments)
            except AssertionError as error:
                sources = "".join(f"# {path}\n{text}\n" for path, text in sample.items())
                print(f"{sources}{trial.advice}WRONG: {error}\n", file=sys.stderr)
                return "wrong"

    outcomes = in_parallel(attempt, samples)
    print(dict(Counter(outcomes)))
    if "wrong" in outcomes:
        sys.exit(1)
    return outcomes


def check_restarts(outcomes, kind, known):
    """A restart is always safe, so no real reload shows that one is wrong. This checks that just the known
    seeds have that kind of outcome, unless the command line chose others."""
    if not sys.argv[1:]:
        seeds = {seed for seed, outcome in enumerate(outcomes) if outcome == kind}
        assert not seeds - known, f"a reload was enough for these seeds, but now they restart: {sorted(seeds - known)}"
        assert not known - seeds, f"these seeds no longer restart, so take them off the list: {sorted(known - seeds)}"
