# Two racks, a and b, under two top switches, t and u.
level 0 a b
level 1 t u
cable t a b
cable u a b
