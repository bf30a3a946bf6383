const step = 1      ; a name for a byte
var count           ; one byte
var log[8]          ; an array
var limit = 3       ; a starting value
top: in             ; a label, and an instruction
     add step
     out
     index count
     store log[x]
     inc count
     load count
     skipeq limit
     jump top
     load 10        ; the end of a line
     out
     halt
