server,same,sizes,headroom,tolerance,note
*,,medium|*large,,,small is being retired
cache,,,50,,room to grow
re*,size,,,,licensed
web,,,,0,no slow days
