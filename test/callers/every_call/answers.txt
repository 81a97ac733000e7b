2 present, 1 excused
6 missing, in [1, 1, 2, 2]
explained: [1]
clean: false, room for 2: true
[at(1), at(3), at(5), at(6), at(8), at(9)]
6 missing among mixed items
