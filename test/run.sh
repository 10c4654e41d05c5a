#!/bin/sh
# Tests the output and exit codes of the built program, $PROGRAM. It runs in an empty folder.
set -eu

# Compares old/ with new/, and checks the exit code and a part of what's printed.
expect() {
  code=0
  "$PROGRAM" old new --main app.py > out 2>&1 || code=$?
  if [ "$code" != "$1" ] || ! grep -qF -- "$2" out; then
    echo "expected exit code $1 and '$2', but got $code: $(cat out)"
    exit 1
  fi
}

mkdir old
printf 'import billing\nwhile True:\n  print(billing.fee())\n' > old/app.py
printf 'def fee():\n  return 500\n' > old/billing.py
cp -R old new

echo '# A comment.' >> new/billing.py
expect 0 'Nothing to do.'

ln -s ../old/billing.py new/linked.py
expect 1 "linked.py: uncertain: it's a link"
rm new/linked.py

# Asking runs none of the service's code, even a module with the name of one that the command uses.
for module in ast sitecustomize billing; do
  echo "open('$PWD/ran', 'w')" > new/$module.py
done
cp -R old old.before
cp -R new new.before
PYTHONPATH=$PWD/new expect 1 'billing.py:1: side effect'
test ! -e ran
diff -r old old.before
diff -r new new.before

echo 'def' >> new/billing.py
expect 2 "doesn't compile"
