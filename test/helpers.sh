# What the scripts here share. This has no #! line, so it isn't run as a test.

# Counts the lines of the file `out` that match a pattern.
count() { grep -c -- "$1" out; }

# Each of these makes a section's text about 2 KB longer.
english=$(printf ' Staff need their manager’s approval.%.0s' $(seq 55))
russian=$(printf ' Сотрудникам нужно согласие руководителя.%.0s' $(seq 27))
