// The cautions about single rows, and then those about the whole well.
import server/scenarios { CommandResult }
import /src/main { answer_to, farm_text, replace_line }

test "cautions follow the bags" with scenarios {
  input = "units us\nhole 0 50 12\ncasing 0 8 6\nscreen 4 8\ngrout 0 4\nseal 4 8\n"
    + "bag seal 1 waste 0%\nbag grout 1 waste 0%\n"
  expected = """
    Volumes by depth
    From  To  Hole  Casing  Material  Volume
      ft  ft    in      in             cu ft
       0   4    12       6  grout       2.36
       4   8    12       6  seal        2.36  screen
       8  50    12    none  open           -

    Bags to buy
    Material  Volume  Waste  With waste  Per bag  Bags
               cu ft      %       cu ft    cu ft
    seal        2.36      0        2.36        1     3
    grout       2.36      0        2.36        1     3

    Check before you load
      at 4 ft, grout meets the end of a screen with nothing between
      from 4 to 8 ft, seal is against a screen
      from 8 to 50 ft, the hole is left open; no bags allow for fill that falls in

    """
  expect answer_to(input) == CommandResult { stdout: expected }
}

test "a metric job's cautions are in meters" with scenarios {
  input = "units metric\nhole 0 15 300\ncasing 0 2.5 150\nscreen 1.2 2.5\n"
    + "grout 0 1.2\nseal 1.2 2.5\nbag seal 20 waste 0%\nbag grout 25 waste 0%\n"
  ending = """

    Check before you load
      at 1.2 m, grout meets the end of a screen with nothing between
      from 1.2 to 2.5 m, seal is against a screen
      from 2.5 to 15 m, the hole is left open; no bags allow for fill that falls in

    """
  expect answer_to(input).stdout.ends_with(ending)
}

test "a screen inside an outer casing is accepted, with a caution" with scenarios {
  input = """
    units us
    hole 0 40 14.75
    hole 40 70 9.875
    outer surface 40 10.75 10.02
    casing 0 70 4.5
    screen 30 68
    grout 0 40 outside surface
    grout 0 25
    seal 25 32
    gravel 32 70
    bag grout 94 waste 20%
    bag seal 0.7 waste 10%
    bag gravel 0.5 waste 10%
    """
  expected = """
    Outside surface: volumes by depth
    From  To   Hole  Casing  Material  Volume
      ft  ft     in      in             cu ft
       0  40  14.75   10.75  grout      22.26

    Outside surface: bags to load
    Material  Volume  Waste  With waste  Per bag  Bags
               cu ft      %       cu ft    cu ft
    grout      22.26     20       26.71       94     1

    Main ring: volumes by depth
    From  To   Hole  Casing  Material  Volume
      ft  ft     in      in             cu ft
       0  25  10.02     4.5  grout      10.93  in surface
      25  30  10.02     4.5  seal        2.19  in surface
      30  32  10.02     4.5  seal        0.88  screen in surface
      32  40  10.02     4.5  gravel      3.50  screen in surface
      40  68  9.875     4.5  gravel     11.80  screen
      68  70  9.875     4.5  gravel      0.85

    Main ring: bags to load
    Material  Volume  Waste  With waste  Per bag  Bags
               cu ft      %       cu ft    cu ft
    gravel     16.14     10       17.76      0.5    36
    seal        3.07     10        3.37      0.7     5
    grout      10.93     20       13.12       94     1

    Bags to buy
    Material  Bags
    gravel      36
    seal         5
    grout        2

    Check before you load
      a bag of grout is given as 94 cu ft; check that this is its volume, not its weight
      from 30 to 32 ft, seal is against a screen
      from 30 to 32 ft, a screen is inside surface, which shuts the water out
      from 32 to 40 ft, a screen is inside surface, which shuts the water out

    """
  expect answer_to(input) == CommandResult { stdout: expected }
}

test "each row of a ring that's too thin gets a caution" with scenarios {
  input = replace_line(farm_text(), "hole 20 182 9.875", "hole 20 182 6.875")
  expected = """
    Volumes by depth
    From   To   Hole  Casing  Material  Volume
      ft   ft     in      in             cu ft
       0   20  12.25   6.625  grout      11.59
      20  140  6.875   6.625  grout       2.21
     140  145  6.875   6.625  seal        0.10
     145  150  6.875   6.625  gravel      0.10
     150  155  6.875     4.5  gravel      0.74
     155  175  6.875     4.5  gravel      2.95  screen
     175  180  6.875     4.5  gravel      0.74
     180  182  6.875    none  gravel      0.52

    Bags to buy
    Material  Volume  Waste  With waste  Per bag  Bags
               cu ft      %       cu ft    cu ft
    gravel      5.03     10        5.54      0.5    12
    seal        0.10     10        0.11      0.7     1
    grout      13.80     20       16.55     1.18    15

    Check before you load
      from 20 to 140 ft, the ring is under 1 in thick; check both diameters
      from 140 to 145 ft, the ring is under 1 in thick; check both diameters
      from 145 to 150 ft, the ring is under 1 in thick; check both diameters

    """
  expect answer_to(input) == CommandResult { stdout: expected }
}

test "a thin ring outside an outer casing is named" with scenarios {
  input = """
    units metric
    hole 0 10 349.9
    hole 10 30 200
    outer top 10 300 280
    casing 0 30 150
    screen 25 30
    gravel 22 30
    rest grout
    bag grout 33 waste 20%
    bag seal 20 waste 10%
    bag gravel 15 waste 10%
    """
  expected = """
    Outside top: volumes by depth
    From  To   Hole  Casing  Material  Volume
       m   m     mm      mm                 L
       0  10  349.9     300  grout     254.71

    Outside top: bags to load
    Material  Volume  Waste  With waste  Per bag  Bags
                   L      %           L        L
    grout     254.71     20      305.65       33    10

    Main ring: volumes by depth
    From  To  Hole  Casing  Material  Volume
       m   m    mm      mm                 L
       0  10   280     150  grout     439.04  in top
      10  22   200     150  grout     164.94
      22  25   200     150  gravel     41.24
      25  30   200     150  gravel     68.73  screen

    Main ring: bags to load
    Material  Volume  Waste  With waste  Per bag  Bags
                   L      %           L        L
    gravel    109.96     10      120.96       15     9
    grout     603.98     20      724.77       33    22

    Bags to buy
    Material  Bags
    gravel       9
    grout       32

    Check before you load
      from 0 to 10 m outside top, the ring is under 25 mm thick; check both diameters

    """
  expect answer_to(input) == CommandResult { stdout: expected }
}

test "each row's cautions come together, with its thin ring last" with scenarios {
  input = """
    units us
    hole 0 40 14
    outer top 40 8.625 8
    casing 0 40 6.625
    screen 20 30
    seal 20 30
    rest grout
    bag grout 1.18 waste 20%
    bag seal 0.7 waste 10%
    bag gravel 0.5 waste 10%
    """
  expected = """
    Outside top: volumes by depth
    From  To  Hole  Casing  Material  Volume
      ft  ft    in      in             cu ft
       0  40    14   8.625  grout      26.54

    Outside top: bags to load
    Material  Volume  Waste  With waste  Per bag  Bags
               cu ft      %       cu ft    cu ft
    grout      26.54     20       31.84     1.18    27

    Main ring: volumes by depth
    From  To  Hole  Casing  Material  Volume
      ft  ft    in      in             cu ft
       0  20     8   6.625  grout       2.20  in top
      20  30     8   6.625  seal        1.10  screen in top
      30  40     8   6.625  grout       1.10  in top

    Main ring: bags to load
    Material  Volume  Waste  With waste  Per bag  Bags
               cu ft      %       cu ft    cu ft
    seal        1.10     10        1.21      0.7     2
    grout       3.30     20        3.95     1.18     4

    Bags to buy
    Material  Bags
    seal         2
    grout       31

    Check before you load
      from 0 to 20 ft, the ring is under 1 in thick; check both diameters
      at 20 ft, grout meets the end of a screen with nothing between
      from 20 to 30 ft, seal is against a screen
      from 20 to 30 ft, a screen is inside top, which shuts the water out
      from 20 to 30 ft, the ring is under 1 in thick; check both diameters
      at 30 ft, grout meets the end of a screen with nothing between
      from 30 to 40 ft, the ring is under 1 in thick; check both diameters

    """
  expect answer_to(input) == CommandResult { stdout: expected }
}

test "a bedrock well that's grouted shut gets a caution" with scenarios {
  input = """
    units us
    hole 0 100 10
    hole 100 300 6
    casing 0 100 6
    grout 0 300
    bag grout 1.18 waste 20%
    bag seal 0.7 waste 10%
    bag gravel 0.5 waste 10%
    """
  expected = """
    Volumes by depth
    From   To  Hole  Casing  Material  Volume
      ft   ft    in      in             cu ft
       0  100    10       6  grout      34.91
     100  300     6    none  grout      39.27

    Bags to buy
    Material  Volume  Waste  With waste  Per bag  Bags
               cu ft      %       cu ft    cu ft
    grout      74.18     20       89.02     1.18    76

    Check before you load
      from 100 to 300 ft, the hole is plugged, and no screen lets water in

    """
  expect answer_to(input) == CommandResult { stdout: expected }
}

test "a well with no seal or grout above its screen gets a caution" with scenarios {
  input = """
    units us
    hole 0 105 10
    casing 0 100 6
    screen 80 100
    gravel 0 100
    seal 100 105
    bag grout 1.18 waste 20%
    bag seal 0.7 waste 10%
    bag gravel 0.5 waste 10%
    """
  expected = """
    Volumes by depth
    From   To  Hole  Casing  Material  Volume
      ft   ft    in      in             cu ft
       0   80    10       6  gravel     27.93
      80  100    10       6  gravel      6.99  screen
     100  105    10    none  seal        2.73

    Bags to buy
    Material  Volume  Waste  With waste  Per bag  Bags
               cu ft      %       cu ft    cu ft
    gravel     34.91     10       38.40      0.5    77
    seal        2.73     10        3.00      0.7     5

    Check before you load
      no seal or grout keeps surface water out of the well

    """
  expect answer_to(input) == CommandResult { stdout: expected }
}

test "a shallow outer casing seals the surface, and a hole with a foot open isn't plugged"
    with scenarios {
  input = """
    units us
    hole 0 5 14
    hole 5 60 8
    hole 60 90 6
    outer top 5 12 11
    casing 0 60 6
    seal 0 5 outside top
    gravel 0 60
    grout 60 89
    bag grout 1.18 waste 20%
    bag seal 0.7 waste 10%
    bag gravel 0.5 waste 10%
    """
  expected = """
    Outside top: volumes by depth
    From  To  Hole  Casing  Material  Volume
      ft  ft    in      in             cu ft
       0   5    14      12  seal        1.42

    Outside top: bags to load
    Material  Volume  Waste  With waste  Per bag  Bags
               cu ft      %       cu ft    cu ft
    seal        1.42     10        1.56      0.7     3

    Main ring: volumes by depth
    From  To  Hole  Casing  Material  Volume
      ft  ft    in      in             cu ft
       0   5    11       6  gravel      2.32  in top
       5  60     8       6  gravel      8.40
      60  89     6    none  grout       5.70
      89  90     6    none  open           -

    Main ring: bags to load
    Material  Volume  Waste  With waste  Per bag  Bags
               cu ft      %       cu ft    cu ft
    gravel     10.72     10       11.79      0.5    24
    grout       5.70     20        6.84     1.18     6

    Bags to buy
    Material  Bags
    gravel      24
    seal         3
    grout        6

    Check before you load
      from 89 to 90 ft, the hole is left open; no bags allow for fill that falls in

    """
  expect answer_to(input) == CommandResult { stdout: expected }
}

test "a thin ring comes before a plugged hole, and no surface seal comes last" with scenarios {
  input = """
    units metric
    hole 0 32 190
    casing 0 30 150
    gravel 0 30
    seal 30 31
    grout 31 32
    bag grout 33 waste 20%
    bag seal 20 waste 10%
    bag gravel 15 waste 10%
    """
  expected = """
    Volumes by depth
    From  To  Hole  Casing  Material  Volume
       m   m    mm      mm                 L
       0  30   190     150  gravel    320.45
      30  31   190    none  seal       28.36
      31  32   190    none  grout      28.36

    Bags to buy
    Material  Volume  Waste  With waste  Per bag  Bags
                   L      %           L        L
    gravel    320.45     10      352.49       15    24
    seal       28.36     10       31.19       20     2
    grout      28.36     20       34.03       33     2

    Check before you load
      from 0 to 30 m, the ring is under 25 mm thick; check both diameters
      from 30 to 32 m, the hole is plugged, and no screen lets water in
      no seal or grout keeps surface water out of the well

    """
  expect answer_to(input) == CommandResult { stdout: expected }
}
