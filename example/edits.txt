cut a b
cut c a
join a d
