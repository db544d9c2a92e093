pre,post
a,d
b,d
d,c
