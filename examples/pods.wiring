# Two pods, a and b, under two planes. Plane 1 has t1 and t2, and plane 2 has t3 and t4.
level 0 a1 a2 b1 b2
level 1 sa1 sa2 sb1 sb2
level 2 t1 t2 t3 t4

cable sa1 a1 a2 t1 t2
cable sa2 a1 a2 t3 t4
cable sb1 b1 b2 t1 t2
cable sb2 b1 b2 t3 t4
