#!/bin/sh
# Sends the new menu and the report to each pair of files, by an option or by the shell. A run either
# delivers both or is refused, and the old menu never changes.
set -eu

echo '{"dishes": [{"name": "Tea", "price": 2}]}' > original
cp original menu
ln -s menu link
"$PROGRAM" menu > expected_menu 2> expected_report

fail() {
  echo "$command: $1"
  exit 1
}

for out in menu link a b; do
  for report in menu link a b; do
    for send_menu in '--out' '>>'; do
      for send_report in '--report' '2>>'; do
        rm -f a b
        command="\"\$PROGRAM\" menu $send_menu $out $send_report $report"
        code=0
        sh -c "$command" 2> /dev/null || code=$?
        cmp -s menu original || fail "the old menu changed"

        case "$out $report $send_menu $send_report" in
          'a b '* | 'b a '*)
            [ "$code" = 0 ] || fail "exited with $code"
            cmp -s "$out" expected_menu || fail "the new menu is wrong"
            cmp -s "$report" expected_report || fail "the report is wrong"
            ;;
          'a a >> 2>>' | 'b b >> 2>>')
            [ "$code" = 0 ] || fail "exited with $code"
            cat expected_report expected_menu | cmp -s - "$out" || fail "an output is missing"
            ;;
          *)
            [ "$code" = 2 ] || fail "exited with $code, and wasn't refused"
            ;;
        esac
      done
    done
  done
done

# The sales are protected in the same ways.
echo '{"sales": [{"dish": "Tea"}]}' > original_sales
cp original_sales sales
ln -s sales sales_link
for file in sales sales_link; do
  for send in '--out' '>>' '--report' '2>>'; do
    command="\"\$PROGRAM\" menu --sales sales $send $file"
    code=0
    sh -c "$command" > /dev/null 2>&1 || code=$?
    cmp -s sales original_sales || fail "the sales changed"
    [ "$code" = 2 ] || fail "exited with $code, and wasn't refused"
  done
done

# Refusing a second --sales damages neither file, even with its message.
cp original_sales more_sales
for file in sales more_sales; do
  for send in '--out' '>>' '--report' '2>>'; do
    command="\"\$PROGRAM\" menu --sales sales --sales more_sales $send $file"
    code=0
    sh -c "$command" > /dev/null 2>&1 || code=$?
    cmp -s "$file" original_sales || fail "the sales changed"
    [ "$code" = 2 ] || fail "exited with $code, and wasn't refused"
  done
done

# A pipe or a device can be shared, since nothing in it is replaced.
command="--report /dev/stdout | cat"
"$PROGRAM" menu --report /dev/stdout | cat > piped
cat expected_report expected_menu | cmp -s - piped || fail "an output is missing"
"$PROGRAM" menu --report /dev/null > /dev/null
"$PROGRAM" menu --out /dev/null 2> /dev/null
