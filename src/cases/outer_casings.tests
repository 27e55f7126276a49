// Wells with outer casings: their tables, their faults and their mistakes.
import server/scenarios { CommandResult }
import /src/main { answer_to, deep_text, replace_line }

test "a well with a conductor casing takes 174 bags of grout" with scenarios {
  input = deep_text()
  expected = """
    Outside conductor: volumes by depth
    From  To  Hole  Casing  Material  Volume
      ft  ft    in      in             cu ft
       0  40  17.5      14  grout      24.06

    Outside conductor: bags to load
    Material  Volume  Waste  With waste  Per bag  Bags
               cu ft      %       cu ft    cu ft
    grout      24.06     20       28.87     1.18    25

    Main ring: volumes by depth
    From   To   Hole  Casing  Material  Volume
      ft   ft     in      in             cu ft
       0   40   13.5   6.625  grout      30.19  in conductor
      40  240  12.25   6.625  grout     115.82
     240  250  12.25   6.625  seal        5.80
     250  260  12.25   6.625  gravel      5.80
     260  295  12.25   6.625  gravel     20.27  screen
     295  300  12.25   6.625  gravel      2.90
     300  302  12.25    none  gravel      1.64

    Main ring: bags to load
    Material  Volume  Waste  With waste  Per bag  Bags
               cu ft      %       cu ft    cu ft
    gravel     30.60     10       33.65      0.5    68
    seal        5.80     10        6.37      0.7    10
    grout     146.01     20      175.21     1.18   149

    Bags to buy
    Material  Bags
    gravel      68
    seal        10
    grout      174

    """
  expect answer_to(input) == CommandResult { stdout: expected }
}

test "two outer casings make three rings, each with its own rows" with scenarios {
  input = """
    units metric
    outer Surface 60 406.4 387.4
    outer conductor 12 610 591
    hole 0 3 900
    hole 3 12 760
    hole 12 61.5 560
    hole 61.5 182 375
    casing 0 45 273
    casing 45 180 219.1
    screen 140 176
    seal 0 1.5 outside conductor
    grout 1.5 12 OUTSIDE Conductor
    grout 0 60 outside surface
    grout 0 130
    gravel 130 182
    bag grout 33 waste 20%
    bag seal 20 waste 10%
    bag gravel 15 waste 10%
    """
  expected = """
    Outside conductor: volumes by depth
    From   To  Hole  Casing  Material   Volume
       m    m    mm      mm                  L
       0  1.5   900     610  seal       515.89
     1.5    3   900     610  grout      515.89
       3   12   760     610  grout     1452.60

    Outside conductor: bags to load
    Material   Volume  Waste  With waste  Per bag  Bags
                    L      %           L        L
    seal       515.89     10      567.48       20    29
    grout     1968.49     20     2362.18       33    72

    Outside surface: volumes by depth
    From  To  Hole  Casing  Material   Volume
       m   m    mm      mm                  L
       0  12   591   406.4  grout     1735.30  in conductor
      12  60   560   406.4  grout     5596.02

    Outside surface: bags to load
    Material   Volume  Waste  With waste  Per bag  Bags
                    L      %           L        L
    grout     7331.32     20     8797.58       33   267

    Main ring: volumes by depth
    From    To   Hole  Casing  Material   Volume
       m     m     mm      mm                  L
       0    45  387.4     273  grout     2670.15  in surface
      45    60  387.4   219.1  grout     1202.54  in surface
      60  61.5    560   219.1  grout      312.90
    61.5   130    375   219.1  grout     4982.95
     130   140    375   219.1  gravel     727.44
     140   176    375   219.1  gravel    2618.78  screen
     176   180    375   219.1  gravel     290.98
     180   182    375    none  gravel     220.90

    Main ring: bags to load
    Material   Volume  Waste  With waste  Per bag  Bags
                    L      %           L        L
    gravel    3858.08     10     4243.89       15   283
    grout     9168.53     20    11002.23       33   334

    Bags to buy
    Material  Bags
    gravel     283
    seal        29
    grout      673

    """
  expect answer_to(input) == CommandResult { stdout: expected }
}

test "every ring's fill is judged, and the faults are listed from the top down" with scenarios {
  input = """
    units us
    hole 0 40 24
    hole 40 90 17.5
    hole 90 200 12.25
    outer conductor 40 20 19.25
    outer surface 90 14 13.5
    casing 0 200 6.625
    screen 170 195
    seal 0 8 outside conductor
    grout 5 30 outside conductor
    grout 5 95 outside surface
    grout 2 160
    gravel 160 200
    bag grout 1.18 waste 20%
    bag seal 0.7 waste 10%
    bag gravel 0.5 waste 10%
    """
  stderr = """
    annulus: the design is rejected:
      from 0 to 5 ft outside surface, the annulus is unfilled
      from 0 to 2 ft, the annulus is unfilled
      from 5 to 8 ft outside conductor, the annulus is filled more than once
      from 30 to 40 ft outside conductor, the annulus is unfilled
      from 90 to 95 ft outside surface, the fill runs below the pipe's end

    """
  expect answer_to(input) == CommandResult { exit_code: 1, stderr }
}

test "each pipe must fit inside its wall, and none may go below the casing" with scenarios {
  input = """
    units us
    hole 0 40 20
    hole 40 85 17.5
    outer conductor 40 20 14
    outer surface 90 14 8.625
    casing 0 80 8.625
    grout 0 40 outside conductor
    grout 0 90 outside surface
    grout 0 80
    bag grout 1.18 waste 20%
    bag seal 0.7 waste 10%
    bag gravel 0.5 waste 10%
    """
  stderr = """
    annulus: the design is rejected:
      from 0 to 40 ft, conductor is as wide as the hole or wider
      from 0 to 40 ft, surface doesn't fit inside conductor
      from 0 to 80 ft, the casing doesn't fit inside surface
      from 80 to 90 ft, surface goes below the casing's end
      from 85 to 90 ft, no hole diameter is given

    """
  expect answer_to(input) == CommandResult { exit_code: 1, stderr }
}

test "a layer without `outside` fills the main ring" with scenarios {
  input = replace_line(deep_text(), "grout 0 40 outside conductor", "grout 0 40")
  stderr = """
    annulus: the design is rejected:
      from 0 to 40 ft outside conductor, the annulus is unfilled
      from 0 to 40 ft, the annulus is filled more than once

    """
  expect answer_to(input) == CommandResult { exit_code: 1, stderr }
}

test "an unknown name is a missing line" with scenarios {
  input = replace_line(deep_text(), "grout 0 40 outside conductor", "grout 0 40 outside surface")
  stderr = "annulus: there's no outer line for surface\n"
  expect answer_to(input) == CommandResult { exit_code: 2, stderr }
}

test "an outer casing's diameters can't be swapped" with scenarios {
  input = replace_line(deep_text(), "outer conductor 40 14 13.5", "outer conductor 40 13.5 14")
  stderr = "annulus: line 10: the inside diameter, 14, must be less than the outside one, 13.5\n"
  expect answer_to(input) == CommandResult { exit_code: 2, stderr }
}
