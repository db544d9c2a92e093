a,b
a,b
b,c
c,a
