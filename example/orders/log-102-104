change 103
write 23 7
4,milk

change 104
write 30 8
5,juice

