#!/bin/sh
# Words can't change what a search finds, so typing them mustn't run one. A test's clock can't show
# that, but a profile lists the functions that each step spent its time in.
set -eu

profile=$(stet profile site/src/views/proposal.tests --only "words are typed" -v)
printf '%s\n' "$profile" | awk '
  /^Where the scripts/ { step = $0; sub(/.* went in /, "", step); sub(/\. Each line.*/, "", step) }
  /^The views and live values/ { step = "" }
  / (review|suggestions|layers|leaks|diaries|cheapest_first) \(site\/src\/rules\// {
    if (tolower(step) ~ /"words"/) { print step " ran " $2; has_failed = 1 }
    if (step ~ /Price/) has_seen_a_search = 1
  }
  END {
    if (!has_seen_a_search) print "The profile shows no search for a price, so it can tell nothing."
    exit has_failed || !has_seen_a_search
  }
'
