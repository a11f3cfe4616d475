# Planned work on the middle switch sa1: move its traffic off, pull it, put it back and let it in.
1s drain   sa1
2s fail    sa1
3s repair  sa1
4s undrain sa1
