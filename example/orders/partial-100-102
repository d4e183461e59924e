write 9 14
2,tee
3,cocoa

