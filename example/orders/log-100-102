change 101
write 9 6
2,tea

change 102
write 15 8
3,cocoa

