var limit = 200
var marks[4] = '-' 0 0x23
load marks[2]
out
halt
