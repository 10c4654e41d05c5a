#!/usr/bin/env python3
"""Tries example/patcher.py on modules that are loaded into this process."""
import asyncio
import gc
import importlib.util
import sys
import threading
import unittest
from pathlib import Path

sys.dont_write_bytecode = True
sys.path[:0] = str(Path.cwd()), str(Path(__file__).resolve().parent.parent / "example")

from patcher import PatchError, patch

SOURCE = """\
import functools, types
LOADS = globals().get("LOADS", 0) + 1
GREETING = "old"
FAREWELL: str
FAREWELL: str = "old"
def hide(f): return lambda: f()
def wrap(f): return functools.wraps(f)(lambda: f().upper())
def plain(): return "old"
def other(): return "old"
@hide
def hidden(): return "old"
@wrap
def wrapped(): return "old"
@types.coroutine
def pause():
    yield
    return "old"
async def wait(): return await pause()
class Base:
    def plain(self): return "base "
class Member(Base):
    def plain(self, end="!"): return super().plain() + self.__private() + end + "old"
    def __private(self): return "old"
    @property
    def plan(self): return "old"
    @staticmethod
    def static(): return "old"
    @classmethod
    def shared(cls): return "old"
"""


class Patching(unittest.TestCase):
    def setUp(self):
        self.name = self.id().rpartition(".")[2]
        self.file = Path(f"{self.name}.py")
        self.file.write_text(SOURCE)
        importlib.invalidate_caches()
        self.module = importlib.import_module(self.name)

    def patch(self, *functions, source=SOURCE):
        self.file.write_text(source.replace("old", "new"))
        patch(*(f"{self.name}:{function}" for function in functions))

    def test_changes_only_what_is_named(self):
        copy = self.module.plain
        self.patch("plain")
        self.assertIs(copy, self.module.plain)
        self.assertEqual((copy(), self.module.other(), self.module.Base().plain()), ("new", "old", "base "))
        self.assertEqual(self.module.LOADS, 1)

    def test_leaves_a_namesake_in_another_module(self):
        Path("namesake.py").write_text(SOURCE)
        importlib.invalidate_caches()
        namesake = importlib.import_module("namesake")
        self.patch("plain")
        self.assertEqual(namesake.plain(), "old")

    def test_reaches_behind_decorators(self):
        self.patch("hidden", "wrapped", "pause")
        self.assertEqual((self.module.hidden(), self.module.wrapped()), ("new", "NEW"))
        self.assertEqual(asyncio.run(self.module.wait()), "new")

    def test_reaches_each_kind_of_method(self):
        member = self.module.Member()
        bound = member.plain
        self.patch(*(f"Member.{name}" for name in ("plain", "__private", "plan", "static", "shared")))
        self.assertEqual((bound(), member.plan, member.static(), member.shared()), ("base new!new", "new", "new", "new"))

    def test_reaches_what_a_reload_left(self):
        copy, member = self.module.hidden, self.module.Member()
        importlib.reload(self.module)
        self.patch("hidden", "Member.plain")
        self.assertEqual((copy(), self.module.hidden()), ("new", "new"))
        self.assertEqual((member.plain(), self.module.Member().plain()), ("base old!new", "base old!new"))

    def test_reaches_a_file_that_was_loaded_twice(self):
        del sys.modules[self.name]
        second = importlib.import_module(self.name)
        self.patch("plain")
        self.assertEqual((self.module.plain(), second.plain()), ("new", "new"))

    def test_reaches_frozen_functions(self):
        gc.freeze()
        self.patch("plain")
        self.assertEqual(self.module.plain(), "new")

    def test_reaches_threads_that_keep_calling(self):
        def ask():
            while self.module.plain() == "old":
                pass

        threads = [threading.Thread(target=ask, daemon=True) for _ in range(3)]
        for thread in threads:
            thread.start()
        self.patch("plain")
        for thread in threads:
            thread.join(30)
            self.assertFalse(thread.is_alive())

    def test_only_a_live_leftover_has_to_fit(self):
        member, source = self.module.Member(), SOURCE.replace("static()", "static(x=1)")
        self.file.write_text(source)
        importlib.reload(self.module)
        with self.assertRaisesRegex(PatchError, "other parameters"):
            self.patch("Member.static", source=source)
        del member
        self.patch("Member.static", source=source)
        self.assertEqual(self.module.Member.static(), "new")

    def test_skips_a_module_that_is_not_loaded(self):
        Path("unloaded.py").write_text("raise SystemExit(1)\ndef plain(): pass")
        self.file.write_text(SOURCE.replace("old", "new"))
        patch("unloaded:plain", f"{self.name}:plain")
        self.assertNotIn("unloaded", sys.modules)
        self.assertEqual(self.module.plain(), "new")

    def test_patches_none_if_one_cannot_be(self):
        for function, source, why in [
            ("absent", SOURCE, "doesn't define it"),
            ("Member", SOURCE, "as a function"),
            ("other", SOURCE + "def other(): pass", "just once"),
            ("added", SOURCE + "def added(): pass", "no such function"),
            ("", SOURCE, "isn't written as"),
            ("hide.<locals>.<lambda>", SOURCE, "isn't written as"),
            ("other", SOURCE.replace("other()", "other(*rest)"), "other parameters"),
            ("other", SOURCE.replace("other(): return", "other(): yield"), "a generator"),
            ("other", SOURCE.replace("def other", "async def other"), "async"),
            ("Member.plain", SOURCE.replace("super().plain()", "''"), "super"),
            ("other", SOURCE + "def", "invalid syntax"),
        ]:
            with self.subTest(why), self.assertRaisesRegex(PatchError, why):
                self.patch("plain", function, "hidden", source=source)
            self.assertEqual((self.module.plain(), self.module.hidden()), ("old", "old"))

    def test_gives_a_constant_the_value_in_the_file(self):
        self.patch("GREETING", "plain")
        self.assertEqual((self.module.GREETING, self.module.plain(), self.module.FAREWELL), ("new", "new", "old"))
        self.patch("FAREWELL")
        self.assertEqual((self.module.FAREWELL, self.module.LOADS), ("new", 1))

    def test_takes_each_kind_of_literal(self):
        for literal in "1", "True", "1.0", "-0.0", "+7", "-250.5", "-2j", "1e999", "None", "False", "'नम' 'स्ते'":
            self.patch("GREETING", source=SOURCE.replace('GREETING = "old"', f"GREETING = {literal}"))
            self.assertEqual(repr(self.module.GREETING), repr(eval(literal)))

    def test_reaches_a_constant_in_each_load_of_its_file_and_no_other(self):
        Path("twin.py").write_text(SOURCE)
        importlib.invalidate_caches()
        twin = importlib.import_module("twin")
        del sys.modules[self.name]
        only_globals = importlib.import_module(self.name).plain.__globals__
        del sys.modules[self.name]
        third = importlib.import_module(self.name)
        self.patch("GREETING")
        self.assertEqual((self.module.GREETING, only_globals["GREETING"], third.GREETING), ("new", "new", "new"))
        self.assertEqual(twin.GREETING, "old")

    def test_reaches_a_module_of_constants_and_loads_no_lazy_one(self):
        Path("vat.py").write_text("VAT = 13")
        Path("lazy.py").write_text("raise SystemExit(1)")
        importlib.invalidate_caches()
        vat, spec = importlib.import_module("vat"), importlib.util.find_spec("lazy")
        lazy = importlib.util.module_from_spec(spec)
        importlib.util.LazyLoader(spec.loader).exec_module(lazy)
        Path("vat.py").write_text("VAT = 15\nraise SystemExit(1)")
        patch("vat:VAT")
        self.assertEqual(vat.VAT, 15)

    def test_patches_none_if_a_constant_cannot_be(self):
        self.module.CONNECTION, self.module.N = object(), 0
        others = "N = 60 * 60", "N = [1]", "N = b'1'", "N = f'1'", "N = -True", "N = --1", "N = ...", "N = M = 1", "N: int"
        rebound = "N = 2", "del N", "import os as N", "for N in 'a': pass", "[N := n for n in 'a']"
        for name, code, why in [
            *(("N", code, "as a function or a constant") for code in (*others, "if os: N = 1", "class C: N = 1")),
            *(("N", f"N = 1\n{code}", "just once") for code in rebound),
            ("ADDED", "ADDED = 1", "no such constant"),
            ("CONNECTION", "CONNECTION = None", "keeps something else"),
            ("absent", "", "doesn't define it"),
        ]:
            with self.subTest(code), self.assertRaisesRegex(PatchError, why):
                self.patch("GREETING", "plain", name, source=SOURCE + code)
            self.assertEqual((self.module.GREETING, self.module.plain(), self.module.N), ("old", "old", 0))

    def test_reports_a_missing_file(self):
        self.file.unlink()
        for name, why in (f"{self.name}:plain", "No such file"), ("sys:exit", "has no file"):
            with self.assertRaisesRegex(PatchError, f"{name}: .*{why}"):
                patch(name)


unittest.main()
