#!/bin/sh
# Gives --out and --report each pair of names for a few files, which are new or there already.
# Two files get the two outputs. One file is refused, and then nothing is created or changed.
set -eu

echo '{"dishes": [{"name": "Tea", "price": 2}]}' > menu
"$PROGRAM" menu > expected_menu 2> expected_report
mkdir -p work/sub/deep
cd work
ln -s . here
ln -s sub/deep down

fail() {
  echo "--out $out --report $report: $1"
  exit 1
}

contents() {
  find . | sort
  find . -type f | sort | xargs -r cat
}

# Each is a file's own name, a colon and one way to spell it. down/.. is sub, despite how it looks.
names='x:x x:./x x:.//x x:sub/../x x:../work/x x:here/x x:ABSOLUTE
  xx:xx sub/x:sub/x sub/x:down/../x'
spelling() {
  if [ "${1#*:}" = ABSOLUTE ]; then echo "$PWD/x"; else echo "${1#*:}"; fi
}

for are_new in true false; do
  for first in $names; do
    for second in $names; do
      rm -f x xx sub/x
      $are_new || echo earlier | tee x xx > sub/x
      out=$(spelling "$first")
      report=$(spelling "$second")
      before=$(contents)
      code=0
      "$PROGRAM" ../menu --out "$out" --report "$report" 2> /dev/null || code=$?

      if [ "${first%:*}" = "${second%:*}" ]; then
        [ "$code" = 2 ] || fail "exited with $code, and wasn't refused"
        [ "$(contents)" = "$before" ] || fail "was refused, but created or changed a file"
      else
        [ "$code" = 0 ] || fail "exited with $code"
        cmp -s "$out" ../expected_menu || fail "the new menu is wrong"
        cmp -s "$report" ../expected_report || fail "the report is wrong"
      fi
    done
  done
done

# A link to a file that isn't there yet is only recognized once the report has been written.
rm -f x
ln -s x ahead
out=x report=ahead code=0
"$PROGRAM" ../menu --out "$out" --report "$report" 2> /dev/null || code=$?
[ "$code" = 2 ] || fail "exited with $code, and wasn't refused"
cmp -s x ../expected_report || fail "the report was replaced"

# A pipe has no full path to compare, and that's no reason to refuse it.
out=new report=/dev/fd/3
"$PROGRAM" ../menu --out "$out" --report "$report" 3>&1 | cmp -s - ../expected_report \
  || fail "the report is wrong"
cmp -s new ../expected_menu || fail "the new menu is wrong"
