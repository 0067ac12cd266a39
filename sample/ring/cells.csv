cell,channel,locked
crane,3,yes
press,3,
lathe,1,
paint,,
