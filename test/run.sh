#!/bin/sh
# Tests the output and exit codes of the built program, $PROGRAM. It runs in an empty folder.
set -eu

# Runs a command, saves what it prints in the files out and err, and checks its exit code.
expect_exit() {
  expected_code=$1
  shift
  code=0
  "$@" > out 2> err || code=$?
  if [ "$code" != "$expected_code" ]; then
    echo "$*: expected exit code $expected_code, but got $code: $(cat err)"
    exit 1
  fi
}

expect_text() {
  grep -qF -- "$2" "$1" || { echo "expected '$2' in $1, but got: $(cat "$1")"; exit 1; }
}

printf 'DOTS\000\003\000\002\240\100' > page
expect_exit 0 "$PROGRAM" emboss page
printf '#.#\n.#.\n' | diff - out

printf 'page 6 4\nextent 40 20\nroute short 0,10 40,10\n' > plan
expect_exit 1 "$PROGRAM" draw plan -o page
expect_text out 'line 3: route short is too small to feel'
printf 'DOTS\000\006\000\004\000\374\374\000' | cmp - page

# When the page goes to standard output, by any name, both it and the report arrive whole and apart.
cp out report
ln -s /dev/stdout embosser
for name in - /dev/stdout /dev/fd/1 /dev/./stdout embosser; do
  expect_exit 1 "$PROGRAM" draw plan -o "$name"
  cmp out page
  cmp err report

  "$PROGRAM" draw plan -o "$name" 2> err | cmp - page
  cmp err report
done

# That includes the name of the file that it's redirected to.
expect_exit 1 "$PROGRAM" draw plan -o out
cmp out page
cmp err report

expect_exit 3 "$PROGRAM" draw plan -o missing/page

# So do a sheet of the legend and its report.
{ cat plan; echo 'legend route ⠁'; } > explained
expect_exit 1 "$PROGRAM" legend explained -o -
printf 'DOTS\000\006\000\004\000\000\000\000' | cmp - out
expect_text err "line 4: legend route is left off: it doesn't fit on a sheet"

# The page never replaces its plan, however either is named. A copy of the plan is another file.
cp plan original
ln plan hard_link
ln -s plan soft_link
for input in plan soft_link - /dev/stdin; do
  for name in plan ./plan "$PWD/plan" hard_link soft_link; do
    expect_exit 2 "$PROGRAM" draw "$input" -o "$name" < plan
    expect_text err 'would overwrite its plan'
    cmp plan original
  done

  cp plan copy
  expect_exit 1 "$PROGRAM" draw "$input" -o copy < plan
  cmp copy page
done

# Runs a shell command that would write into the plan, and checks that it's refused.
expect_refusal() {
  expect_exit 2 sh -c "\"\$PROGRAM\" $1"
  expect_text err 'the page would overwrite its plan'
  cmp plan original
}

# Nor does a page or a sheet get into it through standard output, however that's named or opened.
for command in draw legend; do
  for input in plan soft_link '- < plan' '/dev/stdin < plan'; do
    for name in - /dev/stdout /dev/fd/1 embosser; do
      for redirection in '1<> plan' '>> plan' '>> hard_link'; do
        expect_refusal "$command $input -o $name $redirection"
      done
    done
  done
done

# A plan can come from one pipe while its page goes to another.
cat plan | "$PROGRAM" draw - -o - 2> err | cmp - page

# Or both can be one terminal. Only some versions of `script` have these options.
if script -qec true /dev/null < /dev/null > /dev/null 2>&1; then
  printf '\004' | cat plan - > typed
  expect_exit 1 script -qec '"$PROGRAM" draw - -o -' /dev/null < typed
  expect_text out 'DOTS'
fi

# A report or a page that's lost mustn't look like success.
if [ -w /dev/full ]; then
  for command in 'draw plan -o page' 'draw plan -o -' 'legend plan -o sheet' 'legend plan -o -' 'emboss page'; do
    expect_exit 3 sh -c "\"\$PROGRAM\" $command > /dev/full"
  done

  expect_exit 3 sh -c '"$PROGRAM" draw plan -o - 2> /dev/full'
fi

expect_exit 2 "$PROGRAM" emboss missing
expect_text err 'no such file or folder'

expect_exit 0 "$PROGRAM" --help
expect_text out usage
