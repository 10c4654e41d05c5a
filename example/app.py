"""Answers commands such as `login sita basic`, `bill sita 12` and `reload billing`, one on each line."""
import importlib
import sys

import commands


def main():
    for line in sys.stdin:
        verb, *words = line.split()
        if verb == "reload":
            importlib.invalidate_caches()
            for name in words:
                if name in sys.modules:
                    importlib.reload(sys.modules[name])
        else:
            print(commands.answer(verb, words), flush=True)


if __name__ == "__main__":
    main()
