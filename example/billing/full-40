1,paid
