#!/usr/bin/env python3
"""Combines ways to have a library call a function with what's done with the result, and edits a rate that it reads.

A real Python then says which advice is right: a restart just if the old result would stay.
"""
from itertools import product

from live import check_advice, check_all

HELPERS = """\
import asyncio, functools, http.server, lib, rates, sched, store, threading, types
from lib import retry
def fee(*_): return rates.N
def relay(f): return lib.retry(f)
def nested(): return lib.retry(fee)
def band():
  if lib.retry(fee) > 1: return 'high'
  return 'low'
class Job:
  def __init__(self, action=None): self.action = action
  def fee(self): return rates.N
  def go(self): return lib.retry(self.action)
TABLE = {'fee': fee}
"""

CALLS = [
    "lib.retry(fee)", "retry(action=fee)", "lib.retry(lambda: rates.N)", "lib.retry(functools.partial(fee, 1))",
    "lib.retry(TABLE['fee'])", "lib.retry(Job().fee)", "lib.Retrier().call(fee)", "lib.Retrier()(fee)", "lib.first([fee])",
    "relay(fee)", "nested()", "lib.retry(nested)", "band()", "Job(fee).go()", "asyncio.run(asyncio.to_thread(fee))",
]

# Each has some definitions, and the body of a request.
USES = [
    ("", "store.ROWS.append(@); return store.ROWS[0]"), ("", "v = str(@); store.ROWS.append([v]); return store.ROWS[0]"),
    ("@functools.cache\ndef cached(): return @", "return cached()"), ("FEE = @", "return FEE"),
    ("", "return @"), ("", "store.ROWS.append(0); return lib.send(@)"),
]

# None of these keeps a result of the function.
HANDLES = [
    "threading.Thread(target=fee)", "threading.Timer(9, fee)", "Timer(9, fee)", "Repeat(9, fee)",
    "sched.scheduler().enter(9, 1, fee)", "LOOP.call_later(9, fee)", "LOOP.call_soon(fee)",
    "LOOP.create_task(asyncio.to_thread(fee))", "asyncio.start_server(fee)",
    "http.server.HTTPServer(('127.0.0.1', 0), fee, False)", "types.MappingProxyType(TABLE)",
]
HANDLE_HELPERS = "from compat import Timer\nclass Repeat(threading.Timer): pass\nLOOP = asyncio.new_event_loop()"
DECORATORS = ["@lib.wrap", "@lib.wrapping(fee)", "def mine(f): return lib.wrap(f)\n@mine"]


def service(definitions, body):
    return {
        "rates.py": "N = «1|2»", "store.py": "ROWS = []", "compat.py": "from threading import Timer",
        "api.py": f"{HELPERS}{definitions}\ndef probe(): {body}",
    }


def samples():
    for call, (definitions, body) in product(CALLS, USES):
        yield service(definitions.replace(" @", f" {call}"), body.replace("@", call))
    for handle in HANDLES:
        yield service(HANDLE_HELPERS, f"store.ROWS.append({handle}); return fee()")
    for decorator in DECORATORS:
        yield service(f"{decorator}\ndef late(): return rates.N", "return late()")


check_all(samples(), check_advice)
