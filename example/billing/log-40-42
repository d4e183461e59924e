change 41
write 7 7
2,paid

change 42
write 14 6
3,due

