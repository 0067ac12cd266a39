cell,channel,locked
assembly,,
crane,5,yes
dock,3,
paint,1,
press,4,
stores,2,
welding,2,
