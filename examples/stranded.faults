# Rack a1 is left with one parent, which then loses its way to the top.
1s fail a1 sa1
2s fail sa2 t3
2s fail sa2 t4
