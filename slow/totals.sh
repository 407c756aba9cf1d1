#!/bin/sh
# Real processes whose use is known. This needs a quiet machine: PROGRAM=$PWD/tmp/main slow/totals.sh
set -eu

test_folder=$(cd "$(dirname "$0")/../test" && pwd)
scratch=$(mktemp -d)
trap 'rm -r "$scratch"' EXIT
cd "$scratch"
. "$test_folder/helpers.sh"

watch 10s churn 2 30000 0
expect 1 ' used (1\.[89].|2\.0.|2\.10) processors'
expect 1 '^Of that, (1\.(5[1-9]|[6-9].)|2\...) processors went to threads that started or ended unseen'
expect 1 '^No group'

watch 10s free 2 5000 0
expect 1 ' used (1\.9.|2\.0.|2\.10) processors'
expect 1 '^No group'
expect 0 'unseen|hidden turns'
