#!/bin/sh
# An edit at the end of a chain of 500 modules, of 20,000 lines in all, reloads each of them in turn.
set -eu
mkdir old
python3 - <<'END'
for n in range(500):
    copied = f"from m{n - 1} import RATE as BASE" if n else "BASE = 1"
    functions = "".join(f"def f{i}(x):\n    return x * RATE + {i}\n" for i in range(19))
    open(f"old/m{n}.py", "w").write(f"{copied}\nRATE = BASE + 1\n{functions}")
    print(f"m{n}", file=open("expected", "a"))
open("old/app.py", "w").write("import m499\nwhile True:\n    print(m499.f0(1))\n")
END
cp -R old new
sed 's/BASE = 1/BASE = 2/' old/m0.py > new/m0.py
"$PROGRAM" old new --main app.py > advice
awk 'NR > 1 { print $1 }' advice | diff expected -
