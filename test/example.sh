#!/bin/sh
# Follows README.md: asks about three edits to the example, and loads two into the running service.
set -eu
cp -R "$(dirname "$0")/../example" running

cp -R running proposed
sed 's/VAT_PERCENT = 13/VAT_PERCENT = 15/' running/tariffs.py > proposed/tariffs.py
"$PROGRAM" running proposed --main app.py > advice
modules=$(awk 'NR > 1 { printf " %s", $1 }' advice)
test "$modules" = ' tariffs billing commands'

# The session survives the reload, and the second bill has the new VAT.
cp -R running live
mkfifo requests answers
python3 -B live/app.py < requests > answers &
exec 3> requests 4< answers
printf 'login sita basic\nbill sita 50\n' >&3
read -r _ <&4
read -r before <&4
cp proposed/tariffs.py live/
printf 'reload%s\nbill sita 50\n' "$modules" >&3
read -r after <&4
exec 3>&-
wait
test "$before, $after" = 'Rs 1130, Rs 1150'

sed 's/self.plan = plan/self.plan, self.quota = plan, 50/' running/sessions.py > proposed/sessions.py
code=0
"$PROGRAM" running proposed --main app.py > advice || code=$?
test "$code" = 1
grep -qF 'sessions.py:10: changed fields: a long-lived object is made here, and sessions.Session gains quota' advice

# A member stays logged in through a patch that's refused, and one that's made.
rm -r live proposed
cp -R running live
cp -R running proposed
sed 's/return ACTIVE\[member\]/return ACTIVE[member.lower()]/' running/sessions.py > proposed/sessions.py
test "$("$PROGRAM" running proposed --main app.py | head -1)" = 'Restart, because:'
"$PROGRAM" running proposed --main app.py --patch > advice
printf 'Patch:\n  sessions:plan_of  (sessions.py:13)\n' | diff - advice

python3 -B live/app.py < requests > answers &
exec 3> requests 4< answers
echo 'login sita basic' >&3
read -r _ <&4
cp proposed/sessions.py live/
printf 'patch sessions:plan_of sessions:absent\npatch sessions:plan_of\nbill Sita 50\n' >&3
read -r refusal <&4
read -r after <&4
exec 3>&-
wait
test "${refusal%%: /*}, $after" = 'Nothing was patched: sessions:absent, Rs 1130'
