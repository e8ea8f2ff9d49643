edit leave Staff get 25 days.
edit pay Paid weekly.
read leave
wait 50ms
crash leader
wait 1s
read leave
read pay
