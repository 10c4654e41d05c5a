"""Answers a command on each line: `login sita basic`, `bill sita 12`, `reload billing` or `patch sessions:plan_of`."""
import importlib
import sys

import commands
import patcher


def main():
    for line in sys.stdin:
        verb, *words = line.split()
        if verb == "reload":
            importlib.invalidate_caches()
            for name in words:
                if name in sys.modules:
                    importlib.reload(sys.modules[name])
        elif verb == "patch":
            try:
                patcher.patch(*words)
            except patcher.PatchError as error:
                print(f"Nothing was patched: {error}", flush=True)
        else:
            print(commands.answer(verb, words), flush=True)


if __name__ == "__main__":
    main()
