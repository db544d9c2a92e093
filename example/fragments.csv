fragment
a
b
c
d
