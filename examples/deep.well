# A deep well, with a conductor casing around its top 40 feet.
units us

hole      0   40  17.5
hole     40  302  12.25
casing    0  300  6.625
screen  260  295

#     name       bottom  outside  inside
outer conductor      40       14    13.5

grout     0   40  outside conductor
grout     0  240
seal    240  250
gravel  250  302

bag grout   1.18  waste 20%
bag seal    0.7   waste 10%
bag gravel  0.5   waste 10%
