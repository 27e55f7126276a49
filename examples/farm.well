# A screened farm well. Depths are in feet, and diameters in inches.
units us

#       top  bottom  diameter
hole      0      20  12.25
hole     20     182  9.875
casing    0     150  6.625    # the outside width of 6 inch pipe
casing  150     180  4.5
screen  155     175

grout     0     140
seal    140     145
gravel  145     182

# The cubic feet that one bag fills, once it's mixed and placed
bag grout   1.18  waste 20%
bag seal    0.7   waste 10%
bag gravel  0.5   waste 10%
