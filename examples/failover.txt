# Two sections are written, and copied in the background.
edit leave Staff get 20 days of leave.
edit pay Salaries are paid monthly.
wait 1s

# Only the read that would show the new wording has to wait for it.
edit leave Staff get 25 days of leave.
edit pay Salaries are paid weekly.
contents
search salaries
read leave
wait 50ms

# The leader dies, with an edit that nobody has read.
crash leader
wait 1s
read leave
read pay
