1,paid
2,paid
3,due
