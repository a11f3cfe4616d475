# The cable between a and t breaks, and is mended a second later.
1s fail   a t
2s repair a t
