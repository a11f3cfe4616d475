# Plane 1 loses its only way to rack a1, and gets it back.
100ms fail   a1 sa1
2s    repair a1 sa1
