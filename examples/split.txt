# Play this with --nodes 5 --copy-after 2s --seed 7.
# The first leader dies, and requests wait in order for the next.
crash leader
edit leave Staff get 20 days of leave.
read leave
wait 1s

# That one is cut off with a follower. It still accepts edits, but can't show them to anyone.
edit pay Salaries are paid weekly.
wait 600ms
restart n1
isolate leader n5
edit leave Staff get 30 days of leave.
read leave
wait 1s
heal

# Nothing gets through until the script ends.
loss 100%
edit dress Hats are optional.
wait 1s
contents
