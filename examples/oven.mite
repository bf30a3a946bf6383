; An oven's thermostat. It reads a temperature from 0 to 255 on each line, averages the last four,
; and keeps that between two limits. For each reading it prints the average and the heater's state.
;
; It's written for 4 banks of 8 bytes.

const newline = 10
const too_cold = 175
const too_hot = 185

; Declared in alphabetical order, with no thought for banks.
var average
var character
var digit
var digits[3]
var heater_on
var next_sample
var place
var reading
var remainder
var samples[4]
var samples_left
var scratch
var shown
var starts

main:       call read
            call smooth
            call regulate
            load average
            call print
            load ' '
            out
            load '-'
            skipz heater_on
            load '#'
            out
            load newline
            out
            jump main

; Reads a line's digits into `reading`.
read:       load 0
            store reading
read_digit: in
            skipne newline
            ret
            sub '0'
            store character
            load reading
            shl 1
            store scratch
            shl 2
            add scratch
            add character
            store reading
            jump read_digit

; Adds `reading` to the samples, and works out `average`. The sum would overflow a byte, so each
; sample's quarter and its remainder are added up separately.
smooth:     load reading
            index next_sample
            store samples[x]
            load next_sample
            add 1
            and 3
            store next_sample
            load 0
            store average
            store remainder
            load 4
            store samples_left
add_sample: dec samples_left
            index samples_left
            load samples[x]
            shr 2
            add average
            store average
            load samples[x]
            and 3
            add remainder
            store remainder
            skipz samples_left
            jump add_sample
            shr 2
            add average
            store average
            ret

regulate:   load average
            skipge too_cold
            jump heat
            skipge too_hot
            ret
            load 0
            store heater_on
            ret
heat:       skipnz heater_on
            inc starts          ; The relay wears out, so its starts are counted.
            load 1
            store heater_on
            ret

; Prints A as three digits.
print:      store shown
            load 3
            store place
next_digit: load '0'
            store digit
            load shown
divide:     skipge 10
            jump divided
            sub 10
            inc digit
            jump divide
divided:    add '0'
            dec place
            index place
            store digits[x]
            load digit
            sub '0'
            store shown
            skipz place
            jump next_digit
            load digits[0]
            out
            load digits[1]
            out
            load digits[2]
            out
            ret
